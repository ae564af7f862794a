// What the restorer records about a clock. A form shows the message that follows each `where`.

pub type PlaceName = Text
  where not it.is_blank() and it.char_count() <= 80, "Enter a name of up to 80 characters."

pub type WindingDays = Int where 1 <= it <= 366, "Enter from 1 to 366 days."
pub type Tolerance = Int where 1 <= it <= 600, "Enter from 1 to 600 seconds."
pub type PendulumLength = Int where 100 <= it <= 30_000, "Enter from 100 to 30,000 millimetres."
pub type Pitch = Decimal(2) where 0.25 <= it <= 10.00, "Enter from 0.25 to 10.00 millimetres."
pub type Instructions = Text where it.char_count() <= 2_000, "Keep this to 2,000 characters."

pub data Details {
  town: PlaceName,
  building: PlaceName,
  winding_days: WindingDays = 7,
  tolerance: Tolerance = 3,  // how many seconds a day it may gain or lose
  pendulum_mm: PendulumLength? = none,
  instructions: Instructions = "",
  pitch_mm: Pitch? = none,  // how far one turn of the rating nut moves the bob
}

pub fn Details.title(self) -> Text { "{@town}, {@building}" }
