// A set of up to 512 searches that run together. Each has a *lane*, which is one bit.

const word_count = 8
pub const lane_count = 64 * word_count

pub data Lanes { words: [u64; word_count] }

pub const no_lanes = Lanes { words: [0; word_count] }
pub const all_lanes = Lanes { words: [u64.max_value(); word_count] }

pub spec fn Lanes.has(self, lane: Int) -> Bool {
  opaque

  0 <= lane < lane_count and has_bit(@words[lane / 64], lane % 64)
}

pub spec fn Lanes.has_all(self, other: Lanes) -> Bool {
  every lane in 0..lane_count {
    if other.has(lane) { @has(lane) }
  }
}

// This falls whenever a lane is added, so a search ends.
pub spec fn Lanes.room(self) -> Int {
  opaque

  claim result >= 0

  @words.sum(word => u64.max_value() - word)
}

pub proof fn have_none_and_all() {
  claim every lane in 0..lane_count { all_lanes.has(lane) and not no_lanes.has(lane) }
}

fn Lanes.only(lane: Size) -> Lanes {
  proved require lane < lane_count
  claim every other in 0..lane_count { result.has(other) == (other == lane) }

  var lanes = no_lanes
  lanes.words[lane / 64] = u64(1) << (lane % 64)
  lanes
}

pub fn Lanes.of(numbers: [Size]) -> Lanes {
  proved require every lane in numbers { lane < lane_count }
  claim every lane in 0..lane_count { result.has(lane) == numbers.has(lane) }

  var lanes = no_lanes
  for number in numbers { lanes = lanes.union(Lanes.only(number)) }

  lanes
}

pub fn Lanes.includes(self, lane: Size) -> Bool {
  proved require lane < lane_count
  claim result == @has(lane)

  (@words[lane / 64] >> (lane % 64)) & 1 == 1
}

pub inline fn Lanes.union(self, other: Lanes) -> Lanes {
  claim every lane in 0..lane_count { result.has(lane) == (@has(lane) or other.has(lane)) }
  claim result == self or result.room() < @room()

  var words = @words
  for at in 0..word_count { words[at] |= other.words[at] }
  Lanes { words }
}

pub inline fn Lanes.without(self, other: Lanes) -> Lanes {
  claim every lane in 0..lane_count { result.has(lane) == (@has(lane) and not other.has(lane)) }

  var words = @words
  for at in 0..word_count { words[at] &= ~other.words[at] }
  Lanes { words }
}

// This is `==`, which would cost a call in the search's inner loop.
pub inline fn Lanes.is_same_as(self, other: Lanes) -> Bool {
  claim result == (self == other)

  var differences: u64 = 0
  for at in 0..word_count { differences |= @words[at] ^ other.words[at] }
  differences == 0
}
