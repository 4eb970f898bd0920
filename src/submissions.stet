// What has come of the entries that the teacher has made: standing, rejected or withdrawn.
//
// `made` is one of those, a Submission from `film.entries`. `entry` is an Entry, which is just a
// category of a festival, and may never have been entered.

import time { Date }
import ./calendar { is_closed }
import ./festivals { Entry, Festival }
import ./films { Film, Status, Submission }

pub type AsOf = now | first_day

// Whether the entry was made at this festival, and is standing now or was as the festival began.
// Every other question about standing entries comes down to this one.
pub fn stands_at(made: Submission, festival: Festival, as_of: AsOf) -> Bool {
  made.festival == festival.name and made.status is not :rejected and match as_of {
    :now => made.withdrawn_on is none
    :first_day => not (made.withdrawn_on is some(date) and date < festival.first_day)
  }
}

// The status of the film's standing entry in this very category, if it has one.
pub fn standing_status(film: Film, entry: Entry) -> Status? {
  film.entries.first_where(made => {
    stands_at(made, entry.festival, :now) and made.category == entry.category.name
  })?.status
}

pub fn is_standing(film: Film, entry: Entry) -> Bool { standing_status(film, entry) is not none }

// Why a category can't be entered, whether or not the film meets its rules.
pub type Barrier = turned_down | entries_closed | withdrawn(date: Date)

pub fn barrier(film: Film, entry: Entry, today: Date?) -> Barrier? {
  if was_rejected_at(film, entry.festival) { return :turned_down }
  if withdrawal_date(film, entry) is some(date) { return :withdrawn(date) }
  if is_closed(entry.festival, today) and not is_standing(film, entry) { return :entries_closed }
  none
}

fn was_rejected_at(film: Film, festival: Festival) -> Bool {
  film.entries.any(made => made.festival == festival.name and made.status is :rejected)
}

fn withdrawal_date(film: Film, entry: Entry) -> Date? {
  film.entries.first_where(made => {
    made.withdrawn_on is not none
      and made.festival == entry.festival.name
      and made.category == entry.category.name
  })?.withdrawn_on
}
