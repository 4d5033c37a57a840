// The station's clock. It runs on UTC, and nothing in a schedule is finer than a minute.
import time

// Minutes since the start of 1970. The last one is in the year 9999.
pub type Minute = Int where 0 <= it <= last_minute

const last_minute = 4_223_371_679

pub const hour = 60
pub const day = 24 * hour

// The minute that a moment falls in.
pub fn minute_of(moment: Moment) -> Minute {
  claim if 0 <= moment.seconds() < last_minute * 60 {
    result * 60 <= moment.seconds() < (result + 1) * 60
  }

  (moment.seconds() / 60).clamp(0, last_minute)
}

fn minute_at(date: time.Date, time_of_day: time.TimeOfDay) -> Minute {
  minute_of(date.at(time_of_day))
}

pub fn date_of(minute: Int) -> time.Date { time.date(Moment.from_seconds(minute * 60)) }

// As in "09:05".
pub fn clock_text(minute: Int) -> Text {
  "{(minute.floor_mod(day) / hour).zero_pad(2)}:{minute.floor_mod(hour).zero_pad(2)}"
}

// As in "Mon 1 Mar".
pub fn day_text(date: time.Date) -> Text {
  weekday = ["Mon", "Tue", "Wed", "Thu", "Fri", "Sat", "Sun"][date.weekday() - 1]
  "{weekday} {date.day} {time.month_names[date.month - 1].first_bytes(3)}"
}

pub fn time_text(minute: Int) -> Text { "{day_text(date_of(minute))} {clock_text(minute)}" }

// A minute as a `datetime-local` field holds it. A Moment there would be read in the device's zone.
pub data Utc { minute: Minute }

pub Utc is Shown {
  fn text(self) -> Text { "{date_of(@minute)}T{clock_text(@minute)}" }
}

pub Utc is FromText {
  misfit = "must be a date and a time"

  fn read(text: Str) -> Utc? {
    (date, time_of_day) = text.cut('T')
    Utc { minute: minute_at(try time.Date.parse(date), try time.TimeOfDay.parse(try time_of_day)) }
  }
}

test "a time reads back as it was written" (minute: Minute) {
  expect Utc.read("{Utc { minute }}") == Utc { minute }
}

expect Utc.read("2027-03-01T09:05").map(it => time_text(it.minute)) == "Mon 1 Mar 09:05"
expect Utc.read("2027-02-30T09:05") is none
