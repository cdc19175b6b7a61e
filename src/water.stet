// Water is measured as a depth in millimeters, and counted in exact hundredths, so that adding it
// up never rounds.

// A total or a difference, which may be negative.
pub type Millimeters = Decimal(2)

// What is stored, or what moves in one day. The upper limit is only there so that the total for
// every date in the calendar can't overflow.
pub type Water = Millimeters where 0 <= it <= 1_000_000_000
