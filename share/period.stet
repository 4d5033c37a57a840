// The minutes that a chart covers.
import ./minutes { day }

pub data Period { from: Int, now: Int, to: Int }

pub table Zoom | label: Str | days_back: Int | days_ahead: Int {
  days         | "4 days"   | 1              | 3
  weeks        | "2 weeks"  | 7              | 7
}

pub fn Zoom.around(self, now: Int) -> Period {
  Period { from: now - @days_back * day, now, to: now + @days_ahead * day }
}

pub fn Period.width(self) -> Int { @to - @from }

pub fn Period.has(self, minute: Int) -> Bool { @from <= minute <= @to }

// How far across a minute is, for what's placed over the drawing.
pub fn Period.percent(self, minute: Int) -> F64 { F64(minute - @from) * 100.0 / F64(@width()) }

// The minute that's a fraction of the way across, to the nearest ten, as a pixel covers several.
pub fn Period.minute_across(self, fraction: F64) -> Int {
  minute = @from + (fraction * F64(@width())).to_int_clamped(0, @width())
  (minute + 5) / 10 * 10
}

// The midnights in the period, thinned to a number that can be labeled.
pub fn Period.midnights(self) -> List<Int> {
  step = (@width() / day).ceil_div(4) * day
  var found = List<Int>(), minute = @from.ceil_div(step) * step
  while minute < @to {
    found.push(minute)
    minute += step
  }

  found
}
