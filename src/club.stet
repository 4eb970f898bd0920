// The file that the teacher writes.

import json { Json }
import time { Date }
import ./festivals { Festival }
import ./films { Film }
import ./places { Place }

pub data Club is Json {
  today: Date? = none,
  places: List<Place>,
  jobs: List<Text>,
  festivals: List<Festival>,
  films: List<Film>,
}

pub data Malformed { message: Text }

Malformed is Shown {
  fn text(self) -> Text { @message }
}

// An unknown field is refused, since it may be a rule whose name was misspelled.
pub fn Club.read(source: [u8]) -> Club {
  json.decode_strict<Club>(source) catch e {
    offset = e.offset else fail Malformed { message: "{e}" }
    line = "line {source.first_items(offset).count(byte => byte == '\n') + 1}"

    // Some of the reader's messages give the line already.
    fail Malformed { message: if "{e}".contains(line) { "{e}" } else { "{line}: {e}" } }
  }
}
