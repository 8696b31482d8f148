// What a host tells the cooks about a cookoff. A form shows the message that follows each `where`.
import time

pub type Title = Text
  where not it.is_blank() and it.char_count() <= 80, "Name the cookoff, in up to 80 characters."

pub type Place = Text where it.char_count() <= 120, "Keep this to 120 characters."

pub data Details { title: Title, date: time.Date? = none, place: Place = "" }
