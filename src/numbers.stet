// Ranges that the survey file's numbers share. They're checked as the file is read.
import ./sky { seconds_per_day }

pub type Fraction = F64 where 0.0 <= it <= 1.0, "must be from 0 to 1"

// The ends of these two are far beyond any real value. They keep the arithmetic finite.
pub type Amount = F64 where 0.0 <= it <= 1e6, "must be from 0 to 1000000"
pub type Positive = F64 where 1e-6 <= it <= 1e6, "must be from 0.000001 to 1000000"
pub type Magnitude = F64 where 0.0 <= it <= 40.0, "must be from 0 to 40 magnitudes"

// Nothing that the telescope does can take more than a night.
pub type Seconds = Int where 0 <= it <= seconds_per_day
