// Rule 9, "Shown at a festival": which festivals have shown the film, and what that costs it.

part of safety

// A festival is taken to have shown the film exactly when it began with a standing entry.
pub proof fn a_festival_shows_just_the_films_that_it_had_as_it_began(
  season: Season,
  film: Film,
  today: Date,
) {
  claim if season.advise_on(film, today) returns advice {
    every festival in season.festivals {
      advice.shown_by.has(festival)
        == (festival.first_day <= today
          and any made in film.entries { was_standing_as_it_began(made, festival) })
    }
  }
}

// The film is never eligible at another festival for a premiere that such a festival has used up.
pub proof fn no_premiere_survives_a_festival_that_has_shown_the_film(
  season: Season,
  film: Film,
  today: Date,
) {
  claim if season.advise_on(film, today) returns advice {
    every festival in season.festivals {
      every made in film.entries {
        if was_standing_as_it_began(made, festival) and festival.first_day <= today {
          every entry in advice.eligible {
            every audience in festival.audiences {
              entry.festival.name == festival.name or keeps_premiere(entry, audience, season.atlas)
            }
          }
        }
      }
    }
  }

  prove if season.advise_on(film, today) returns advice {
    every festival in advice.shown_by {
      every entry in advice.eligible { not entry.excludes_festival(festival, season.atlas) }
    }
  }
}

// Taking a film to have been shown costs it premieres, so that's never a silent guess.
pub proof fn no_showing_is_guessed_without_a_warning(season: Season, film: Film, today: Date) {
  claim if season.advise_on(film, today) returns advice {
    every festival: Festival {
      advice.unconfirmed.has(festival)
        == (advice.shown_by.has(festival) and every made in film.entries {
          if was_standing_as_it_began(made, festival) { made.status != :selected }
        })
    }
  }
}

// The advice is the same whether or not a festival's own showing is among the film's past ones, and
// wherever it's listed.
pub proof fn listing_a_festivals_own_showing_changes_nothing(
  season: Season,
  film: Film,
  fuller: Film,
  at: Size,
  today: Date,
) {
  spec past = fuller.past_showings

  require at < past.size, film.past_showings == past[..at] + past[at + 1..]
  require film == Film { ..fuller, past_showings: film.past_showings }

  claim if season.advise_on(film, today) returns advice
      and season.advise_on(fuller, today) returns fuller_advice
      and any festival in advice.shown_by { is_own(past[at], festival) } {
    fuller_advice == advice
  }

  eligible_entries_are_listed_and_judged(season, film, today)
  eligible_entries_are_listed_and_judged(season, fuller, today)
  if season.advise_on(film, today) returns advice
      and season.advise_on(fuller, today) returns fuller_advice
      and any festival in advice.shown_by { is_own(past[at], festival) } {
    prove fuller_advice.shown_by == advice.shown_by
    an_own_showing_is_left_out(film, fuller, at, advice.shown_by)
    prove fuller_advice.verdicts.map(verdict => verdict.entry)
      == advice.verdicts.map(verdict => verdict.entry)
    prove fuller_advice.verdicts == advice.verdicts
    prove fuller_advice.eligible == advice.eligible
    prove fuller_advice.recommendation == advice.recommendation
    prove fuller_advice.actions == advice.actions
    prove fuller_advice.festival_risks.map(risk => risk.festival)
      == advice.festival_risks.map(risk => risk.festival)
    prove fuller_advice.festival_risks == advice.festival_risks
    prove fuller_advice.doubts == advice.doubts
  }
}

// The film is judged by every past showing but a festival's own. advise_on's claims rely on that.
pub proof fn only_a_festivals_own_showing_is_left_out(film: Film, shown_by: [Festival]) {
  spec judged = without_own_showings(film, shown_by)

  claim film == Film { ..judged, past_showings: film.past_showings }
  claim every past: Showing {
    judged.past_showings.has(past)
      == (film.past_showings.has(past)
        and every festival in shown_by { not is_own(past, festival) })
  }
}

proof fn an_own_showing_is_left_out(film: Film, fuller: Film, at: Size, shown_by: [Festival]) {
  spec past = fuller.past_showings

  require at < past.size, film.past_showings == past[..at] + past[at + 1..]
  require any festival in shown_by { is_own(past[at], festival) }

  claim without_own_showings(fuller, shown_by).past_showings
    == without_own_showings(film, shown_by).past_showings
}
