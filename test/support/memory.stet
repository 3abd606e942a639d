import unix { Process }

// The most memory that this process has had so far, in bytes.
pub fn peak_memory() -> Int {
  :ok(_, _, bytes) = Process.resource_usage() else panic("the process's memory can't be read")
  bytes
}
