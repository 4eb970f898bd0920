// Which festivals are taken to have shown the film, and which past showings are theirs.

import time { Date }
import ./calendar { has_begun }
import ./festivals { Festival }
import ./films { Film, Submission }
import ./showings { Showing }

// A festival is taken to have shown any film whose entry was standing as it began. A later
// withdrawal can't undo a public showing.
pub fn has_shown(festival: Festival, film: Film, today: Date?) -> Bool {
  has_begun(festival, today) and film.entries.any(made => stood_on_first_day(made, festival))
}

// The festival is taken to have shown the film, though the teacher hasn't said that it selected it.
pub fn is_unconfirmed(festival: Festival, film: Film, today: Date?) -> Bool {
  has_shown(festival, film, today)
    and not film.entries.any(
      made => stood_on_first_day(made, festival) and made.status is :selected
    )
}

fn stood_on_first_day(made: Submission, festival: Festival) -> Bool {
  made.festival == festival.name
    and made.status is not :rejected
    and not (made.withdrawn_on is some(date) and date < festival.first_day)
}

// A festival that has shown the film counts already, and never against itself. So its own showings
// are left out of the film's past ones, for judging it.
pub fn without_own_showings(film: Film, shown_by: [Festival]) -> Film {
  past_showings =
    film.past_showings.filter(past => not shown_by.any(festival => is_own_showing(past, festival)))
  Film { ..film, past_showings }
}

fn is_own_showing(showing: Showing, festival: Festival) -> Bool {
  showing.name == festival.name
    and festival.audiences.has(showing.audience)
    and festival.first_day <= showing.date <= festival.last_day
}
