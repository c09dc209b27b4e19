// The quantities that reports are made of. Their ranges are checked as a report is read.

pub type CubicMeters = Decimal(2)

// The upper bounds are far beyond any real pour. They keep sums and times exact.
pub type Volume = CubicMeters where 0 < it <= 1_000_000
pub type Minutes = Int where 1 <= it <= 1440

// The name of an order, a site, a mix or a truck. Names are compared exactly.
pub type Name = Text where not it.is_empty(), "can't be empty"

// A Moment stops at the year 20237, so at that one instant nothing can be later than now.
pub spec fn has_future(now: Moment) -> Bool { now + 1ms > now }
