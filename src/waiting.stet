// Says how long a planned showing has to wait, so as not to spoil the chosen entries.

import time { Date }
import ./clashes { lost_to_showing, spoils }
import ./festivals { Entry }
import ./places { Atlas }
import ./showings { Showing }

// The showing can go ahead as planned, or else on any day after this entry's festival has ended.
pub data Timing { showing: Showing, waits_for: Entry? }

pub fn timing(showing: Showing, entries: [Entry], atlas: Atlas) -> Timing {
  claim result.showing == showing

  // Following the advice costs no entry.
  claim every date: Date {
    if result.allows(date) {
      every entry in entries { not spoils(date, showing.audience, entry, atlas) }
    }
  }

  // Each day of the wait is needed.
  claim every date: Date {
    if date >= showing.date and not result.allows(date) {
      any entry in entries { spoils(date, showing.audience, entry, atlas) }
    }
  }

  spoiled = entries.filter(entry => lost_to_showing(showing, entry, atlas) is not none)
  Timing { showing, waits_for: spoiled.max_by(entry => entry.festival.last_day) }
}

// Whether the advice lets the showing be held on this date. It never moves one earlier.
pub fn Timing.allows(self, date: Date) -> Bool {
  date >= @showing.date and not (@waits_for is some(entry) and date <= entry.festival.last_day)
}
