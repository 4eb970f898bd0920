// Rule 6, "Waiting": a planned showing that waits as advised does no harm.

part of safety

// On any date that the advice allows, it uses up no premiere that a recommended entry still needs.
pub proof fn no_premiere_is_lost_to_a_planned_showing(
  season: Season,
  film: Film,
  today: Date?,
  date: Date,
) {
  claim if season.advise_on(film, today) returns advice {
    advice.timings.size == film.planned_showings.size
      and every at, planned in film.planned_showings {
        every entry in advice.recommendation.entries {
          if advice.timings[at].allows(date) and date <= entry.festival.last_day {
            keeps_premiere(entry, planned.audience, season.atlas)
          }
        }
      }
  }
}
