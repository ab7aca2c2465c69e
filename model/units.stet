// The quantities that a design is made of. The ranges are far wider than any real board needs. They
// keep out zeros that were left by mistake, NaNs, and numbers that could overflow.

pub type Fraction = F64 where 0.0 <= it <= 1.0
pub type Millimeters = F64 where 0.001 <= it <= 1000.0
pub type Celsius = F64 where -273.15 <= it <= 2000.0
pub type Hysteresis = F64 where 0.0 <= it <= 200.0
pub type TickSeconds = F64 where 1e-6 <= it <= 3600.0
pub type Watts = F64 where 0.0 <= it <= 1e6
pub type JoulesPerKelvin = F64 where 1e-9 <= it <= 1e9
pub type KelvinsPerWatt = F64 where 1e-6 <= it <= 1e12
pub type WattsPerKelvin = F64 where 0.0 <= it <= 1e6

// How well a surface passes heat to the air, in W/(m^2 K).
pub type FilmCoefficient = F64 where 0.0 <= it <= 1e6

pub type Rpm = F64 where 1.0 <= it <= 1e6
pub type Decibels = F64 where -100.0 <= it <= 200.0
pub type SpinSeconds = F64 where 0.001 <= it <= 3600.0
pub type DelayTicks = Int where 0 <= it <= 1_000_000

// Airflow, in cubic feet per minute.
pub type Cfm = F64 where 0.001 <= it <= 1e6
