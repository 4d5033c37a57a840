// The minutes that a chart covers.
import ./minutes { day }

pub data Period { from: Int, now: Int, to: Int }

pub fn Period.width(self) -> Int { @to - @from }

pub fn Period.has(self, minute: Int) -> Bool { @from <= minute <= @to }

// How far across a minute is, for what's placed over the drawing.
pub fn Period.percent(self, minute: Int) -> F64 { F64(minute - @from) * 100.0 / F64(@width()) }

// The midnights in the period, thinned to a number that can be labeled.
pub fn Period.midnights(self) -> List<Int> {
  step = (@width() / day).ceil_div(6) * day
  var found = List<Int>(), minute = @from.ceil_div(step) * step
  while minute < @to {
    found.push(minute)
    minute += step
  }

  found
}
