// Says how long a planned showing has to wait, so as not to spoil the chosen entries.

import time { Date }
import ./clashes { lost_to_showing, spoils }
import ./festivals { Entry }
import ./places { Atlas }
import ./showings { Showing }

// The showing can go ahead as planned, or else on any day after this entry's festival has ended.
pub data Timing { showing: Showing, waits_for: Entry? }

pub fn timing(showing: Showing, entries: [Entry], atlas: Atlas) -> Timing {
  claim result.showing == showing

  // It waits for one of the entries, which it would spoil if it went ahead as planned.
  claim if result.waits_for is some(entry) {
    entries.has(entry) and spoils(showing.date, showing.audience, entry, atlas)
  }

  // Following the advice costs no entry.
  claim every date: Date {
    if result.allows(date) {
      every entry in entries { not spoils(date, showing.audience, entry, atlas) }
    }
  }

  // Each day of the wait is needed.
  claim every date: Date {
    if date >= showing.date and not result.allows(date) {
      any entry in entries { spoils(date, showing.audience, entry, atlas) }
    }
  }

  spoiled = entries.filter(entry => lost_to_showing(showing, entry, atlas) is not none)
  Timing { showing, waits_for: spoiled.max_by(entry => entry.festival.last_day) }
}

// Whether the advice lets the showing be held on this date. It never moves one earlier.
pub fn Timing.allows(self, date: Date) -> Bool {
  // This is how the report puts it: "can go ahead on", or "should wait until after".
  claim if @waits_for is none { result == (date >= @showing.date) }
  claim if @waits_for is some(entry) and entry.festival.last_day >= @showing.date {
    result == (date > entry.festival.last_day)
  }

  date >= @showing.date and not (@waits_for is some(entry) and date <= entry.festival.last_day)
}
