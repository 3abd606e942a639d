// Inputs that both the package's tests and the cost scripts use.
import predsort { Sortable }
import /src/plan { Plan }
import /src/rows { RowBytes }
import /src/sorter { Trap }

// A trap for a short array is built as if it had the smallest plan.
pub fn trap_input(trap: Trap, size: Size, row_bytes: RowBytes = 8) -> List<u64> {
  planned = max(size, 128 * 1024 / row_bytes)
  trap.input(size, Plan.for_array(planned, row_bytes) else panic("it's large enough for a plan"))
}

// Its key leaves out the sensor, which is against Sortable's claim.
pub data Measurement { reading: i32, sensor: u32 }

pub Measurement is Sortable {
  bytes = 8
  fn key(self) -> u64 { @reading.key() }
  fn from_key(key: u64) -> Measurement { Measurement { reading: i32.from_key(key), sensor: 0 } }
}
