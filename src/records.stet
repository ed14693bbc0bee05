// The rows that the server saves. A form shows the message that follows each `where`.
import time

pub type UserName = Text
  where not it.is_blank() and it.char_count() <= 100, "Enter a name of up to 100 characters."

pub type CountryName = Text
  where not it.is_blank() and it.char_count() <= 60, "Enter a name of up to 60 characters."

// With no `last_day`, recruiting goes on until the agency sets one.
pub data Country { name: CountryName, last_day: time.Date? = none }
