// Rule 8, "What's ruled out": the teacher is never sent after an entry that she can't have.

part of safety

// A new entry is never at a festival that has begun, is past its deadline or has rejected the film.
pub proof fn no_new_entry_is_too_late_or_already_rejected(season: Season, film: Film, today: Date) {
  claim if season.advise_on(film, today) returns advice {
    every entry in advice.actions.enter {
      today < entry.festival.first_day
        and (if entry.festival.deadline is some(deadline) { today <= deadline })
        and every made in film.entries {
          made.festival != entry.festival.name or made.status != :rejected
        }
    }
  }
}

// A category that she has withdrawn from is never recommended, or listed to keep, withdraw or
// enter.
pub proof fn nothing_is_asked_of_a_withdrawn_entry(season: Season, film: Film, today: Date) {
  claim if season.advise_on(film, today) returns advice {
    every made in film.entries {
      if made.withdrawn_on is not none {
        (every kept in advice.actions.keep { not is_for(made, kept.entry) })
          and (every withdrawal in advice.actions.withdraw { not is_for(made, withdrawal.entry) })
          and (every entry in advice.actions.enter { not is_for(made, entry) })
          and every entry in advice.recommendation.entries { not is_for(made, entry) }
      }
    }
  }

  if season.advise_on(film, today) returns advice {
    a_withdrawn_category_is_barred_and_not_standing(film, season.festivals, today)
    prove every withdrawal in advice.actions.withdraw { is_standing(film, withdrawal.entry) }
    prove every entry in advice.recommendation.entries { barrier(film, entry, today) is none }
    prove every entry in advice.actions.enter { advice.recommendation.entries.has(entry) }
    prove every kept in advice.actions.keep { advice.recommendation.entries.has(kept.entry) }
  }
}

// A withdrawal is remembered only while it's in the record, so it never has to be deleted to make
// room for an entry that she's told to make.
pub proof fn an_advised_entry_can_be_added_beside_withdrawn_ones(
  season: Season,
  film: Film,
  fuller: Film,
  made: Submission,
  today: Date,
) {
  require fuller.entries == film.entries + [made], film == Film { ..fuller, entries: film.entries }
  require made.withdrawn_on is none
  require every earlier in film.entries {
    if earlier.festival == made.festival { earlier.withdrawn_on is not none }
  }

  claim if season.advise_on(film, today) returns advice
      and any entry in advice.actions.enter { is_for(made, entry) } {
    season.advise_on(fuller, today) succeeds
  }

  eligible_entries_are_listed_and_judged(season, film, today)
  nothing_is_asked_of_a_withdrawn_entry(season, film, today)
  if season.advise_on(film, today) returns advice
      and any entry in advice.actions.enter { is_for(made, entry) } {
    prove every entry in advice.actions.enter { advice.eligible.has(entry) }
    prove any festival in season.festivals {
      festival.name == made.festival
        and any category in festival.categories { category.name == made.category }
    }

    prove every earlier in film.entries {
      earlier.festival != made.festival or earlier.category != made.category
    }

    prove is_valid_record(fuller, season.festivals, today)
  }
}

proof fn a_withdrawn_category_is_barred_and_not_standing(
  film: Film,
  festivals: [Festival],
  today: Date,
) {
  require is_valid_record(film, festivals, today)
  claim every made in film.entries {
    every entry: Entry {
      if made.withdrawn_on is not none and is_for(made, entry) {
        barrier(film, entry, today) is not none and not is_standing(film, entry)
      }
    }
  }
}
