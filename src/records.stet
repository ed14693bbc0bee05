// The rows that the server saves. A form shows the message that follows each `where`.
import time

pub type UserName = Text
  where not it.is_blank() and it.char_count() <= 100, "Enter a name of up to 100 characters."

pub type CountryName = Text
  where not it.is_blank() and it.char_count() <= 60, "Enter a name of up to 60 characters."

// With no `last_day`, recruiting goes on until the agency sets one.
pub data Country { name: CountryName, last_day: time.Date? = none }

// `id` is the school's own, from the sampling frame.
pub data School { id: Text, name: Text, town: Text, contact: Text }

// A place's three schools. This is the secret that the app keeps.
pub data Lineup { original: School, first: School, second: School }

pub type PlaceNumber = Int where 1 <= it <= 999_999

pub type FourDecimals = Decimal(4)

// How much a place counts for in the weighted rates, such as the students that it stands for.
pub type Weight = FourDecimals where 0 < it <= 100_000_000
