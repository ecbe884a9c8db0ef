// A job on the board, which is work for one person.
import json { Json }
import time { TimeOfDay }
import ./card { Certificate, Hours }

pub type Title = Text
  where not it.is_blank() and it.char_count() <= 60, "Name the job in up to 60 characters."

// Where the work is, such as a ship or its berth.
pub type Berth = Text where it.char_count() <= 80, "Say where in up to 80 characters."

pub type Length = Hours where 0.25 <= it <= 24, "Enter hours from 0.25 to 24."

pub data Job {
  title: Title,
  place: Berth,
  starts: TimeOfDay,
  needs: Certificate?,     // None for general work, which anyone can do.
  length: Length? = none,  // None if it was saved before jobs had lengths.
}

// A dispatcher writes the whole job, and every member may read it.
pub Job is Json

pub fn Job.with_usual_length(self) -> Job { Job { ..self, length: @length else 8 } }
