// How far the season has got. Without today's date, no festival has begun or closed.

import time { Date }
import ./festivals { Entry, Festival }
import ./films { Film }
import ./showings { Showing }

// A mistake in the record of the season so far.
pub type ProgressError =
  | deadline_without_today(festival: Text)
  | not_yet_past(film: Text, showing: Text, date: Date)

ProgressError is Shown {
  fn text(self) -> Text {
    match self {
      :deadline_without_today(festival) => "{festival}: a deadline needs \"today\" to be given"
      :not_yet_past(film, showing, date) =>
        "{film}: \"{showing}\" is a past showing, but {date} is after today"
    }
  }
}

pub fn check_deadlines(festivals: [Festival], today: Date?) fails ProgressError {
  claim succeeds == are_valid_deadlines(festivals, today)

  if today is none
      and festivals.first_where(festival => festival.deadline is not none) is some(festival) {
    fail :deadline_without_today(festival.name)
  }
}

pub spec fn are_valid_deadlines(festivals: [Festival], today: Date?) -> Bool {
  today is not none or every festival in festivals { festival.deadline is none }
}

pub fn check_record(film: Film, today: Date?) fails ProgressError {
  claim succeeds == is_valid_record(film, today)

  for showing in film.past_showings {
    if today is some(date) and showing.date > date {
      fail :not_yet_past(film.title, showing.name, showing.date)
    }
  }
}

pub spec fn is_valid_record(film: Film, today: Date?) -> Bool {
  if today is some(date) {
    every showing in film.past_showings { showing.date <= date }
  }
}

pub fn has_begun(festival: Festival, today: Date?) -> Bool {
  today is some(date) and date >= festival.first_day
}

pub fn is_closed(festival: Festival, today: Date?) -> Bool {
  has_begun(festival, today)
    or (today is some(date) and festival.deadline is some(deadline) and date > deadline)
}

pub fn is_over(festival: Festival, today: Date?) -> Bool {
  today is some(date) and date > festival.last_day
}

// Why a category can't be entered, whether or not the film meets its rules.
pub type Barrier = entries_closed

pub fn barrier(entry: Entry, today: Date?) -> Barrier? {
  if is_closed(entry.festival, today) { :entries_closed } else { none }
}

pub fn is_overdue(planned: Showing, today: Date?) -> Bool {
  today is some(date) and planned.date < date
}

// A showing whose day has gone by is taken not to have happened, and to be planned for today.
pub fn rescheduled(planned: Showing, today: Date?) -> Showing {
  claim result.name == planned.name and result.audience == planned.audience
  claim result.date == if is_overdue(planned, today) { today } else { planned.date }

  if today is some(date) and planned.date < date { Showing { ..planned, date } } else { planned }
}
