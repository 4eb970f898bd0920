// What must never happen to a teacher who follows the advice: that a recommended entry has lost its
// premiere by the day it's shown. These claims don't use the library's own ideas of eligible,
// spoiled and compatible, so that they can't share a mistake in those.

import time { Date }
import ./actions { by_priority }
import ./festivals { Entry }
import ./films { Film }
import ./places { Atlas }
import ./season { Season }
import ./showings { Audience }

pub proof fn no_premiere_is_already_lost(season: Season, film: Film, today: Date?) {
  claim if season.advise_on(film, today) returns advice {
    every entry in advice.recommendation.entries {
      every past in film.past_showings { keeps_premiere(entry, past.audience, season.atlas) }
    }
  }
}

pub proof fn no_premiere_is_lost_to_a_festival(season: Season, film: Film, today: Date?) {
  claim if season.advise_on(film, today) returns advice {
    every i, entry in advice.recommendation.entries {
      every j, other in advice.recommendation.entries {
        if i != j and other.festival.first_day <= entry.festival.last_day {
          every audience in other.festival.audiences {
            keeps_premiere(entry, audience, season.atlas)
          }
        }
      }
    }
  }
}

pub proof fn no_premiere_is_lost_to_a_planned_showing(
  season: Season,
  film: Film,
  today: Date?,
  date: Date,
) {
  claim if season.advise_on(film, today) returns advice {
    advice.timings.size == film.planned_showings.size
      and every at, planned in film.planned_showings {
        every entry in advice.recommendation.entries {
          if advice.timings[at].allows(date) and date <= entry.festival.last_day {
            keeps_premiere(entry, planned.audience, season.atlas)
          }
        }
      }
  }
}

pub proof fn no_premiere_survives_a_festival_that_has_shown_the_film(
  season: Season,
  film: Film,
  today: Date,
) {
  claim if season.advise_on(film, today) returns advice {
    every festival in season.festivals {
      every made in film.entries {
        if made.festival == festival.name
            and made.status != :rejected
            and festival.first_day <= today {
          every entry in advice.eligible {
            every audience in festival.audiences {
              entry.festival.name == festival.name or keeps_premiere(entry, audience, season.atlas)
            }
          }
        }
      }
    }
  }

  prove if season.advise_on(film, today) returns advice {
    every festival in season.festivals {
      every made in film.entries {
        if made.festival == festival.name
            and made.status != :rejected
            and festival.first_day <= today {
          advice.shown_by.has(festival)
        }
      }
    }
  }

  prove if season.advise_on(film, today) returns advice {
    every festival in advice.shown_by {
      every entry in advice.eligible { not entry.excludes_festival(festival, season.atlas) }
    }
  }
}

pub proof fn no_new_entry_is_too_late_or_already_rejected(season: Season, film: Film, today: Date) {
  claim if season.advise_on(film, today) returns advice {
    every entry in advice.actions.enter {
      today < entry.festival.first_day
        and (if entry.festival.deadline is some(deadline) { today <= deadline })
        and every made in film.entries {
          made.festival != entry.festival.name or made.status != :rejected
        }
    }
  }
}

// So what's said here of the recommended entries holds of those to keep and to enter, together.
pub proof fn the_recommendation_is_what_to_keep_and_enter(
  season: Season,
  film: Film,
  today: Date?,
) {
  claim if season.advise_on(film, today) returns advice {
    every entry: Entry {
      advice.recommendation.entries.has(entry)
        == (advice.actions.enter.has(entry)
          or any kept in advice.actions.keep { kept.entry == entry })
    }
  }
}

// Recommending nothing would keep all of those, so that happens only if no category is open.
pub proof fn an_eligible_film_is_entered(season: Season, film: Film, today: Date?) {
  claim if season.advise_on(film, today) returns advice {
    advice.recommendation.entries.is_empty()
      == every verdict in advice.verdicts { not verdict.is_eligible() }
  }

  // The first candidate is taken, as nothing is in its way.
  prove if season.advise_on(film, today) returns advice {
    if advice.eligible.first() is some(entry) {
      by_priority(film, advice.eligible).has(entry) and not advice.recommendation.entries.is_empty()
    }
  }

  // The first recommended entry is eligible, and so has a verdict that says so.
  prove if season.advise_on(film, today) returns advice {
    if advice.recommendation.entries.first() is some(entry) {
      advice.eligible.has(entry)
        and any verdict in advice.verdicts { verdict.entry == entry and verdict.is_eligible() }
    }
  }
}

spec fn keeps_premiere(entry: Entry, audience: Audience, atlas: Atlas) -> Bool {
  opaque

  claim result == not entry.excludes(audience, atlas)

  (every area in entry.festival.premiere_in { not reaches(audience, area, atlas) })
    and every area in entry.category.premiere_in { not reaches(audience, area, atlas) }
}

// Whether the public can watch from somewhere that's known to be in the area.
spec fn reaches(audience: Audience, area: Text, atlas: Atlas) -> Bool {
  match audience {
    :screening(place) => atlas.contains(area, place)
    :online => true
    :online_in(regions) => any region in regions {
      any part: Text { atlas.contains(area, part) and atlas.contains(region, part) }
    }
    :private => false
  }
}
