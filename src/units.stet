// The measurements and their ranges. They're all whole numbers, so grading and adding are exact.
// Each range is far beyond any real fish, and small enough for a 32-bit vector lane.

pub const seconds_per_hour = 3600

// A weight on the conveyor's scale, up to 100 tonnes.
pub type Grams = u32 where it <= 100_000_000

// A weight before gutting, which can be 20 times what's on the scale.
pub type WholeGrams = u32 where it <= 2_000_000_000

pub type Millimeters = u32 where it <= 30_000

// Thousandths of a degree Celsius.
pub type Millidegrees = i32

// The time from the catch to the sale. It has room for 136 years.
pub type AgeSeconds = u32

// A number with up to three decimal places, as it's read or printed.
pub type Thousandths = Decimal(3)
