// Amounts of data, in a unit that makes every sum exact.
//
// A grain is 1/1440 of a megabyte. A day has 1,440 minutes, so any rate that a form accepts is a
// whole number of grains a minute, and the forecast never has to round.
import ./figures { Quantity }

pub type Grains = Int where it >= 0

pub const grains_per_megabyte = 1_440
pub const grains_per_gigabyte = 1_000 * grains_per_megabyte

// A Quantity's units are hundredths.
pub fn from_gigabytes(amount: Quantity) -> Grains { amount.units * (grains_per_gigabyte / 100) }

// These two give grains a minute.
pub fn from_gigabytes_a_day(rate: Quantity) -> Grains { rate.units * 10 }
pub fn from_megabits_a_second(rate: Quantity) -> Grains { rate.units * 108 }

expect from_gigabytes_a_day(7.25) * 24 * 60 == from_gigabytes(7.25)
expect from_megabits_a_second(100) == from_gigabytes(0.75)
