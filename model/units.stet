// The quantities that a design is made of. The ranges are far wider than any real board needs. They
// keep out zeros that were left by mistake, NaNs, and numbers that could overflow.

pub type Fraction = F64 where 0.0 <= it <= 1.0
pub type Millimeters = F64 where 0.001 <= it <= 1000.0
