// The station's clock. It runs on UTC, and nothing in a schedule is finer than a minute.
import time

// Minutes since the start of 1970. The last one is in the year 9999.
pub type Minute = Int where 0 <= it <= last_minute

const last_minute = 4_223_371_679

pub const hour = 60
pub const day = 24 * hour

// The minute that a moment falls in.
pub fn minute_of(moment: Moment) -> Minute { (moment.seconds() / 60).clamp(0, last_minute) }

pub fn minute_at(date: time.Date, time_of_day: time.TimeOfDay) -> Minute {
  minute_of(date.at(time_of_day))
}
