// A job on the board, which is work for one person.
import json { Json }
import time { TimeOfDay }
import ./card { Certificate }

pub type Title = Text
  where not it.is_blank() and it.char_count() <= 60, "Name the job in up to 60 characters."

pub type Place = Text where it.char_count() <= 80, "Say where in up to 80 characters."

// `needs` is none for general work, which anyone can do.
pub data Job { title: Title, place: Place, starts: TimeOfDay, needs: Certificate? }

// A dispatcher writes the whole job, and every member may read it.
pub Job is Json
