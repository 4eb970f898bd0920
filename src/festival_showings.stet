// Which festivals are taken to have shown the film, and which past showings are theirs.

import time { Date }
import ./calendar { has_begun }
import ./festivals { Festival }
import ./films { Film }
import ./showings { Showing }
import ./submissions { stands_at }

// A festival is taken to have shown any film whose entry was standing as it began. A later
// withdrawal can't undo a public showing.
pub fn was_shown_at(film: Film, festival: Festival, today: Date?) -> Bool {
  has_begun(festival, today) and film.entries.any(made => stands_at(made, festival, :first_day))
}

// The festival is taken to have shown the film, though the teacher hasn't said that it selected it.
pub fn is_unconfirmed(film: Film, festival: Festival, today: Date?) -> Bool {
  was_shown_at(film, festival, today)
    and not film.entries.any(
      made => stands_at(made, festival, :first_day) and made.status is :selected
    )
}

// A festival that has shown the film counts already, and never against itself. So its own showings
// are left out of the film's past ones, for judging it.
pub fn without_own_showings(film: Film, shown_by: [Festival]) -> Film {
  past_showings =
    film.past_showings.filter(past => not shown_by.any(festival => is_own_showing(past, festival)))
  Film { ..film, past_showings }
}

fn is_own_showing(showing: Showing, festival: Festival) -> Bool {
  showing.name == festival.name
    and festival.audiences.has(showing.audience)
    and festival.first_day <= showing.date <= festival.last_day
}
