// How far the season has got. Without today's date, no festival has begun or closed.

import time { Date }
import ./festivals { Entry, Festival }
import ./films { Film, Status, Submission }
import ./showings { Showing }

// A mistake in the record of the season so far.
pub type ProgressError =
  | deadline_without_today(festival: Text)
  | entry_without_today(film: Text)
  | unknown_festival(film: Text, festival: Text)
  | unknown_category(film: Text, festival: Text, category: Text)
  | second_entry(film: Text, festival: Text)
  | not_yet_past(film: Text, showing: Text, date: Date)
  | not_yet_withdrawn(film: Text, festival: Text, date: Date)

ProgressError is Shown {
  fn text(self) -> Text {
    match self {
      :deadline_without_today(festival) => "{festival}: a deadline needs \"today\" to be given"
      :entry_without_today(film) => "{film}: an entry needs \"today\" to be given"
      :unknown_festival(film, festival) => "{film}: \"{festival}\" isn't in the list of festivals"
      :unknown_category(film, festival, category) =>
        "{film}: \"{category}\" isn't a category of {festival}"
      :second_entry(film, festival) => "{film}: there's already an entry at {festival}"
      :not_yet_past(film, showing, date) =>
        "{film}: \"{showing}\" is a past showing, but {date} is after today"
      :not_yet_withdrawn(film, festival, date) =>
        "{film}: the entry at {festival} has withdrawn_on {date}, which is after today"
    }
  }
}

pub fn check_deadlines(festivals: [Festival], today: Date?) fails ProgressError {
  claim succeeds == are_valid_deadlines(festivals, today)

  if today is none
      and festivals.first_where(festival => festival.deadline is not none) is some(festival) {
    fail :deadline_without_today(festival.name)
  }
}

pub spec fn are_valid_deadlines(festivals: [Festival], today: Date?) -> Bool {
  today is not none or every festival in festivals { festival.deadline is none }
}

pub fn check_record(film: Film, festivals: [Festival], today: Date?) fails ProgressError {
  claim succeeds == is_valid_record(film, festivals, today)

  date = today else {
    if not film.entries.is_empty() { fail :entry_without_today(film.title) }
    return
  }

  for showing in film.past_showings {
    if showing.date > date { fail :not_yet_past(film.title, showing.name, showing.date) }
  }

  for at, made in film.entries {
    check_listed(film.title, made, festivals)
    if film.entries[..at].any(earlier => conflict(earlier, made)) {
      fail :second_entry(film.title, made.festival)
    }

    if made.withdrawn_on is some(withdrawn_on) and withdrawn_on > date {
      fail :not_yet_withdrawn(film.title, made.festival, withdrawn_on)
    }
  }
}

// A withdrawn entry makes room for one in another category of its festival.
fn conflict(one: Submission, other: Submission) -> Bool {
  one.festival == other.festival
    and (one.category == other.category
      or (one.withdrawn_on is none and other.withdrawn_on is none))
}

// Its past showings and withdrawals are past, and its entries are in different listed categories.
// At each festival, at most one isn't withdrawn.
pub spec fn is_valid_record(film: Film, festivals: [Festival], today: Date?) -> Bool {
  date = today else return film.entries.is_empty()
  (every showing in film.past_showings { showing.date <= date })
    and (every made in film.entries { is_listed(made, festivals) })
    and (every made in film.entries {
      if made.withdrawn_on is some(day) { day <= date }
    })
    and every j in 0..film.entries.size {
      every i in 0..j {
        if film.entries[i].festival == film.entries[j].festival {
          film.entries[i].category != film.entries[j].category
            and (film.entries[i].withdrawn_on is not none
              or film.entries[j].withdrawn_on is not none)
        }
      }
    }
}

fn check_listed(title: Str, made: Submission, festivals: [Festival]) fails ProgressError {
  claim succeeds == is_listed(made, festivals)

  named = festivals.filter(festival => festival.name == made.festival)
  if named.is_empty() { fail :unknown_festival(title, made.festival) }
  if not named.any(
    festival => festival.categories.any(category => category.name == made.category)
  ) {
    fail :unknown_category(title, made.festival, made.category)
  }
}

spec fn is_listed(made: Submission, festivals: [Festival]) -> Bool {
  any festival in festivals {
    festival.name == made.festival
      and any category in festival.categories { category.name == made.category }
  }
}

pub fn has_begun(festival: Festival, today: Date?) -> Bool {
  today is some(date) and date >= festival.first_day
}

pub fn is_closed(festival: Festival, today: Date?) -> Bool {
  has_begun(festival, today)
    or (today is some(date) and festival.deadline is some(deadline) and date > deadline)
}

pub fn is_over(festival: Festival, today: Date?) -> Bool {
  today is some(date) and date > festival.last_day
}

// The status of the film's entry in this very category, unless it was rejected or withdrawn.
pub fn standing_status(film: Film, entry: Entry) -> Status? {
  film.entries.first_where(made => is_in_category(made, entry) and stands(made))?.status
}

fn withdrawal_date(film: Film, entry: Entry) -> Date? {
  film.entries.first_where(made => {
    made.withdrawn_on is not none and is_in_category(made, entry)
  })?.withdrawn_on
}

fn is_in_category(made: Submission, entry: Entry) -> Bool {
  made.festival == entry.festival.name and made.category == entry.category.name
}

pub fn is_standing(film: Film, entry: Entry) -> Bool { standing_status(film, entry) is not none }

pub fn has_standing_entry(festival: Festival, film: Film) -> Bool {
  film.entries.any(made => made.festival == festival.name and stands(made))
}

fn stands(made: Submission) -> Bool { made.status is not :rejected and made.withdrawn_on is none }

// A festival is taken to have shown any film whose entry was standing as it began. A later
// withdrawal can't undo a public showing.
pub fn has_shown(festival: Festival, film: Film, today: Date?) -> Bool {
  has_begun(festival, today) and film.entries.any(made => stood_on_first_day(made, festival))
}

// The festival is taken to have shown the film, though the teacher hasn't said that it selected it.
pub fn is_unconfirmed(festival: Festival, film: Film, today: Date?) -> Bool {
  has_shown(festival, film, today)
    and not film.entries.any(
      made => stood_on_first_day(made, festival) and made.status is :selected
    )
}

fn stood_on_first_day(made: Submission, festival: Festival) -> Bool {
  made.festival == festival.name
    and made.status is not :rejected
    and not (made.withdrawn_on is some(date) and date < festival.first_day)
}

// A festival that has shown the film counts already, and never against itself. So its own showings
// are left out of the film's past ones, for judging it.
pub fn without_own_showings(film: Film, shown_by: [Festival]) -> Film {
  past_showings =
    film.past_showings.filter(past => not shown_by.any(festival => is_own_showing(past, festival)))
  Film { ..film, past_showings }
}

fn is_own_showing(showing: Showing, festival: Festival) -> Bool {
  showing.name == festival.name
    and festival.audiences.has(showing.audience)
    and festival.first_day <= showing.date <= festival.last_day
}

fn has_rejected(festival: Festival, film: Film) -> Bool {
  film.entries.any(made => made.festival == festival.name and made.status is :rejected)
}

// Why a category can't be entered, whether or not the film meets its rules.
pub type Barrier = turned_down | entries_closed | withdrawn(date: Date)

pub fn barrier(film: Film, entry: Entry, today: Date?) -> Barrier? {
  if has_rejected(entry.festival, film) { return :turned_down }
  if withdrawal_date(film, entry) is some(date) { return :withdrawn(date) }
  if is_closed(entry.festival, today) and not is_standing(film, entry) { return :entries_closed }
  none
}

pub fn is_overdue(planned: Showing, today: Date?) -> Bool {
  today is some(date) and planned.date < date
}

// A showing whose day has gone by is taken not to have happened, and to be planned for today.
pub fn rescheduled(planned: Showing, today: Date?) -> Showing {
  claim result.name == planned.name and result.audience == planned.audience
  claim result.date == if is_overdue(planned, today) { today } else { planned.date }

  if today is some(date) and planned.date < date { Showing { ..planned, date } } else { planned }
}
