// How far the season has got. Without today's date, no festival has begun or closed.

import time { Date }
import ./festivals { Entry, Festival }

// A mistake in the record of the season so far.
pub type ProgressError = deadline_without_today(festival: Text)

ProgressError is Shown {
  fn text(self) -> Text {
    match self {
      :deadline_without_today(festival) => "{festival}: a deadline needs \"today\" to be given"
    }
  }
}

pub fn check_deadlines(festivals: [Festival], today: Date?) fails ProgressError {
  claim succeeds == are_valid_deadlines(festivals, today)

  if today is none
      and festivals.first_where(festival => festival.deadline is not none) is some(festival) {
    fail :deadline_without_today(festival.name)
  }
}

pub spec fn are_valid_deadlines(festivals: [Festival], today: Date?) -> Bool {
  today is not none or every festival in festivals { festival.deadline is none }
}

pub fn has_begun(festival: Festival, today: Date?) -> Bool {
  today is some(date) and date >= festival.first_day
}

pub fn is_closed(festival: Festival, today: Date?) -> Bool {
  has_begun(festival, today)
    or (today is some(date) and festival.deadline is some(deadline) and date > deadline)
}

pub fn is_over(festival: Festival, today: Date?) -> Bool {
  today is some(date) and date > festival.last_day
}

// Why a category can't be entered, whether or not the film meets its rules.
pub type Barrier = entries_closed

pub fn barrier(entry: Entry, today: Date?) -> Barrier? {
  if is_closed(entry.festival, today) { :entries_closed } else { none }
}
