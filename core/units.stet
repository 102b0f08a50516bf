// The units that the whole library shares.

// An intensity, a pan or a tilt, as on a 16-bit DMX channel. An intensity of 0 is dark.
pub type Level = u16

pub type Milliseconds = u32

// A cue's number, such as 12 or 12.5. C sees it in thousandths, as 12000 or 12500.
pub type CueNumber = Decimal(3)

// This is some 146 million years, and only keeps sums of times from overflowing.
pub const end_of_time = 1 << 62

// A millisecond on the show's timeline, on which every cue has a fixed place.
pub type Time = Int where 0 <= it <= end_of_time
