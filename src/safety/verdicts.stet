// Rule 3, "Verdicts": no entry has lost its premiere already, and no category is barred wrongly.

part of safety

// No past showing has used up a premiere that a recommended entry needs, unless it was a showing by
// that entry's own festival.
pub proof fn no_premiere_is_already_lost(season: Season, film: Film, today: Date?) {
  claim if season.advise_on(film, today) returns advice {
    every entry in advice.recommendation.entries {
      every past in film.past_showings {
        keeps_premiere(entry, past.audience, season.atlas)
          or (advice.shown_by.has(entry.festival) and is_own(past, entry.festival))
      }
    }
  }

  eligible_entries_are_listed_and_judged(season, film, today)
  if season.advise_on(film, today) returns advice {
    prove every entry in advice.eligible {
      every past in film.past_showings {
        if entry.excludes(past.audience, season.atlas) {
          any festival in advice.shown_by { is_own(past, festival) and entry.is_at(festival) }
        }
      }
    } by {
      only_its_own_showing_is_excused(film, advice.shown_by, entry, past, season.atlas)
    }

    prove every entry in advice.eligible {
      every festival in advice.shown_by {
        if entry.is_at(festival) { festival == entry.festival }
      }
    }
  }
}

// Whichever barrier is given, the festival did reject the film or close, or the teacher did
// withdraw.
pub proof fn no_category_is_barred_without_cause(season: Season, film: Film, today: Date) {
  claim if season.advise_on(film, today) returns advice {
    every verdict in advice.verdicts {
      match verdict.barrier {
        none => true
        some(:turned_down) => any made in film.entries {
          made.festival == verdict.entry.festival.name and made.status == :rejected
        }
        some(:entries_closed) => verdict.entry.festival.first_day <= today
          or (verdict.entry.festival.deadline is some(deadline) and deadline < today)
        some(:withdrawn(date)) => any made in film.entries {
          is_for(made, verdict.entry) and made.withdrawn_on == date
        }
      }
    }
  }
}

// A category with a standing entry has no barrier, even after its festival has closed.
pub proof fn no_entry_is_barred_once_made(season: Season, film: Film, today: Date) {
  claim if season.advise_on(film, today) returns advice {
    every verdict in advice.verdicts {
      if any made in film.entries { is_standing_in(made, verdict.entry) } {
        verdict.barrier is none
      }
    }
  }
}

// A category that the teacher withdrew from is barred, with the date that she gave. If the festival
// rejected the film in another category, that's the reason instead.
pub proof fn a_withdrawn_category_is_barred_with_its_date(season: Season, film: Film, today: Date) {
  claim if season.advise_on(film, today) returns advice {
    every made in film.entries {
      every verdict in advice.verdicts {
        if made.withdrawn_on is some(date) and is_for(made, verdict.entry) {
          if any other in film.entries {
            other.festival == made.festival and other.status == :rejected
          } {
            verdict.barrier == :turned_down
          } else {
            verdict.barrier == :withdrawn(date)
          }
        }
      }
    }
  }
}

// Every festival's own showing is left out for judging the film, but the festival itself is still
// held against the entries at other festivals.
proof fn only_its_own_showing_is_excused(
  film: Film,
  shown_by: [Festival],
  entry: Entry,
  past: Showing,
  atlas: Atlas,
) {
  claim if is_eligible(without_own_showings(film, shown_by), shown_by, entry, atlas)
      and film.past_showings.has(past)
      and entry.excludes(past.audience, atlas) {
    any festival in shown_by { is_own(past, festival) and entry.is_at(festival) }
  }
}
