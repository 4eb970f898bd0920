// Checks the teacher's record of the season so far: its deadlines, past showings and entries.

import time { Date }
import ./festivals { Festival }
import ./films { Film, Submission }

// A mistake in the record of the season so far.
pub type ProgressError =
  | deadline_without_today(festival: Text)
  | entry_without_today(film: Text)
  | unknown_festival(film: Text, festival: Text)
  | unknown_category(film: Text, festival: Text, category: Text)
  | second_entry(film: Text, festival: Text)
  | not_yet_past(film: Text, showing: Text, date: Date)
  | not_yet_withdrawn(film: Text, festival: Text, date: Date)

ProgressError is Shown {
  fn text(self) -> Text {
    match self {
      :deadline_without_today(festival) => "{festival}: a deadline needs \"today\" to be given"
      :entry_without_today(film) => "{film}: an entry needs \"today\" to be given"
      :unknown_festival(film, festival) => "{film}: \"{festival}\" isn't in the list of festivals"
      :unknown_category(film, festival, category) =>
        "{film}: \"{category}\" isn't a category of {festival}"
      :second_entry(film, festival) => "{film}: there's already an entry at {festival}"
      :not_yet_past(film, showing, date) =>
        "{film}: \"{showing}\" is a past showing, but {date} is after today"
      :not_yet_withdrawn(film, festival, date) =>
        "{film}: the entry at {festival} has withdrawn_on {date}, which is after today"
    }
  }
}

pub fn check_deadlines(festivals: [Festival], today: Date?) fails ProgressError {
  claim succeeds == are_valid_deadlines(festivals, today)

  if today is none
      and festivals.first_where(festival => festival.deadline is not none) is some(festival) {
    fail :deadline_without_today(festival.name)
  }
}

pub spec fn are_valid_deadlines(festivals: [Festival], today: Date?) -> Bool {
  today is not none or every festival in festivals { festival.deadline is none }
}

pub fn check_record(film: Film, festivals: [Festival], today: Date?) fails ProgressError {
  claim succeeds == is_valid_record(film, festivals, today)

  date = today else {
    if not film.entries.is_empty() { fail :entry_without_today(film.title) }
    return
  }

  for showing in film.past_showings {
    if showing.date > date { fail :not_yet_past(film.title, showing.name, showing.date) }
  }

  for at, made in film.entries {
    check_listed(film.title, made, festivals)
    if film.entries[..at].any(earlier => is_second_entry(made, earlier)) {
      fail :second_entry(film.title, made.festival)
    }

    if made.withdrawn_on is some(withdrawn_on) and withdrawn_on > date {
      fail :not_yet_withdrawn(film.title, made.festival, withdrawn_on)
    }
  }
}

// Whether the two can't both be in the record. A film has one entry at a festival, except that a
// withdrawn one makes room for another in a different category.
fn is_second_entry(made: Submission, earlier: Submission) -> Bool {
  made.festival == earlier.festival
    and (made.category == earlier.category
      or (made.withdrawn_on is none and earlier.withdrawn_on is none))
}

// Its past showings and withdrawals are past, and its entries are in different listed categories.
// At each festival, at most one isn't withdrawn.
pub spec fn is_valid_record(film: Film, festivals: [Festival], today: Date?) -> Bool {
  date = today else return film.entries.is_empty()
  (every showing in film.past_showings { showing.date <= date })
    and (every made in film.entries { is_listed(made, festivals) })
    and (every made in film.entries {
      if made.withdrawn_on is some(day) { day <= date }
    })
    and every j in 0..film.entries.size {
      every i in 0..j {
        if film.entries[i].festival == film.entries[j].festival {
          film.entries[i].category != film.entries[j].category
            and (film.entries[i].withdrawn_on is not none
              or film.entries[j].withdrawn_on is not none)
        }
      }
    }
}

fn check_listed(title: Str, made: Submission, festivals: [Festival]) fails ProgressError {
  claim succeeds == is_listed(made, festivals)

  named = festivals.filter(festival => festival.name == made.festival)
  if named.is_empty() { fail :unknown_festival(title, made.festival) }
  if not named.any(
    festival => festival.categories.any(category => category.name == made.category)
  ) {
    fail :unknown_category(title, made.festival, made.category)
  }
}

spec fn is_listed(made: Submission, festivals: [Festival]) -> Bool {
  any festival in festivals {
    festival.name == made.festival
      and any category in festival.categories { category.name == made.category }
  }
}
