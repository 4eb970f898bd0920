// What has come of the entries that the teacher has made: standing, rejected or withdrawn.

import time { Date }
import ./calendar { is_closed }
import ./festivals { Entry, Festival }
import ./films { Film, Status, Submission }

// The status of the film's entry in this very category, unless it was rejected or withdrawn.
pub fn standing_status(film: Film, entry: Entry) -> Status? {
  film.entries.first_where(made => is_in_category(made, entry) and stands(made))?.status
}

fn withdrawal_date(film: Film, entry: Entry) -> Date? {
  film.entries.first_where(made => {
    made.withdrawn_on is not none and is_in_category(made, entry)
  })?.withdrawn_on
}

fn is_in_category(made: Submission, entry: Entry) -> Bool {
  made.festival == entry.festival.name and made.category == entry.category.name
}

pub fn is_standing(film: Film, entry: Entry) -> Bool { standing_status(film, entry) is not none }

pub fn has_standing_entry(festival: Festival, film: Film) -> Bool {
  film.entries.any(made => made.festival == festival.name and stands(made))
}

fn stands(made: Submission) -> Bool { made.status is not :rejected and made.withdrawn_on is none }

fn has_rejected(festival: Festival, film: Film) -> Bool {
  film.entries.any(made => made.festival == festival.name and made.status is :rejected)
}

// Why a category can't be entered, whether or not the film meets its rules.
pub type Barrier = turned_down | entries_closed | withdrawn(date: Date)

pub fn barrier(film: Film, entry: Entry, today: Date?) -> Barrier? {
  if has_rejected(entry.festival, film) { return :turned_down }
  if withdrawal_date(film, entry) is some(date) { return :withdrawn(date) }
  if is_closed(entry.festival, today) and not is_standing(film, entry) { return :entries_closed }
  none
}
