// What a representative says about a satellite. A form shows the message after each `where`.
import ./minutes { Utc }

pub type Quantity = Decimal(2)

pub type Capacity = Quantity where 0.01 <= it <= 1_000_000, "Enter from 0.01 to 1,000,000 GB."
pub type OnBoard = Quantity where 0 <= it <= 1_000_000, "Enter from 0 to 1,000,000 GB."
pub type FillRate = Quantity where 0 <= it <= 100_000, "Enter from 0 to 100,000 GB a day."
pub type DownlinkRate = Quantity where 0.01 <= it <= 10_000, "Enter from 0.01 to 10,000 Mbit/s."

// `on_board` is a reading from the satellite itself, which takes the place of the estimate.
pub data Figures { capacity: Capacity, fill: FillRate, downlink: DownlinkRate, on_board: OnBoard? }
  where (on_board?.units else 0) <= capacity.units,
    "There can't be more on board than the storage holds."

// Figures as they're entered. They hold from `as_of` on, or from now if that's none.
pub data Update { figures: Figures, as_of: Utc? = none }

// What an update starts from. A reading is only true of its own minute, so it isn't carried over.
pub fn Figures.unchanged(self) -> Update { Update { figures: Figures { ..self, on_board: none } } }

pub type Name = Text
  where not it.is_blank() and it.char_count() <= 60, "Enter a name of up to 60 characters."

pub data Naming { name: Name, mission: Name }
