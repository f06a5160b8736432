// How far the caller lets a search go, and how much they want to hear about it.

pub type Allowance = Int where it >= 0

// It takes two readings to see a tie.
pub type ReadingCount = Int where it >= 2

pub data Limits {
  // The most that the confusions of one change may cost together.
  max_cost: Allowance,

  // A reading that costs at most this much more than the cheapest makes a close call.
  margin: Allowance,

  // A close call lists at most this many readings. A long code can have millions.
  max_readings: ReadingCount = 5,
}
