// Exact units. Their ranges are far beyond any real tramway's, and keep the arithmetic from
// overflowing.

pub type Metres = Decimal(3)
pub type Millimetres = Decimal(2)

// A distance along the line from its datum, which is also called chainage.
pub type Position = Metres where -10_000_000 <= it <= 10_000_000
pub type Distance = Metres where 0 <= it <= 10_000_000
pub type Length = Metres where 0 < it <= 10_000_000

pub type Measurement = Millimetres where -100_000 <= it <= 100_000
pub type Allowance = Millimetres where 0 <= it <= 100_000

// This can be far more than any measurement, since a designed versine is limited only by its chord.
pub type Deviation = Millimetres where -10_000_000_000 <= it <= 10_000_000_000

// In km/h. 0 means that the track is closed.
pub type Speed = Int where it >= 0
