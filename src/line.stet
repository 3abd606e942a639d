// One straight line, which spreads a range of keys evenly over some places.

// A key's distance from the start is cut to this many bits, which is far finer than any line's
// places, and leaves a product that one 32-bit vector multiply can compute.
const distance_bits = 24
const slope_bits = 31

pub type PlaceCount = Int where 1 <= it <= 1 << 16
pub type Shift = Int where 0 <= it < 64

pub data Line { start: u64, shift: Shift, slope: u32 }

// Returns the line that spreads the keys from `low` to `high` over `places` places. If there are
// enough places, each key gets its own.
pub fn Line.across(low: u64, high: u64, places: PlaceCount) -> Line {
  require low <= high
  claim result.start == low and result.reaches(high) and result.height(high) < places

  shift = max((high - low).bit_width() - distance_bits, 0)
  steps = Int((high - low) >> shift) + 1
  Line { start: low, shift, slope: u32((min(places, steps) << slope_bits) / steps) }
}

// The key must be in the line's range. This runs in vector loops, so it doesn't test that.
pub inline fn Line.place(self, key: u64) -> u16 {
  claim if @reaches(key) { result == @height(key) }

  distance = u32.wrap((key -% @start) >> @shift)
  u16.wrap((u64(distance) * u64(@slope)) >> slope_bits)
}

// What `place` computes, with nothing cut off.
pub spec fn Line.height(self, key: Int) -> Int {
  (((key - @start) >> @shift) * @slope) >> slope_bits
}

// Whether a key is in the line's range, where nothing needs cutting off.
pub spec fn Line.reaches(self, key: Int) -> Bool {
  @start <= key and ((key - @start) >> @shift) < (1 << distance_bits) and @height(key) < (1 << 16)
}

pub proof fn rises(line: Line, smaller: u64, larger: u64) {
  require line.start <= smaller <= larger, line.reaches(larger)
  claim line.reaches(smaller) and 0 <= line.height(smaller) <= line.height(larger)
}
