// Rule 5, "Choosing entries": the entries to keep and to enter can all go ahead, and none that the
// teacher has made is given up lightly.

part of safety

// The recommended entries are just those to keep and those to enter. So whatever is proved of the
// recommendation holds of those two lists together.
pub proof fn the_recommendation_is_what_to_keep_and_enter(
  season: Season,
  film: Film,
  today: Date?,
) {
  claim if season.advise_on(film, today) returns advice {
    every entry: Entry {
      advice.recommendation.entries.has(entry)
        == (advice.actions.enter.has(entry)
          or any kept in advice.actions.keep { kept.entry == entry })
    }
  }
}

// No recommended festival uses up a premiere that another recommended entry still needs.
pub proof fn no_premiere_is_lost_to_a_festival(season: Season, film: Film, today: Date?) {
  claim if season.advise_on(film, today) returns advice {
    every i, entry in advice.recommendation.entries {
      every j, other in advice.recommendation.entries {
        if i != j and other.festival.first_day <= entry.festival.last_day {
          every audience in other.festival.audiences {
            keeps_premiere(entry, audience, season.atlas)
          }
        }
      }
    }
  }
}

// An empty recommendation would lose no premiere, so this rules one out if any category is a "yes".
pub proof fn an_eligible_film_is_entered(season: Season, film: Film, today: Date?) {
  claim if season.advise_on(film, today) returns advice {
    advice.recommendation.entries.is_empty()
      == every verdict in advice.verdicts { not verdict.is_eligible() }
  }

  // The first candidate is taken, as nothing is in its way.
  prove if season.advise_on(film, today) returns advice {
    if advice.eligible.first() is some(entry) {
      by_priority(film, advice.eligible).has(entry) and not advice.recommendation.entries.is_empty()
    }
  }

  // The first recommended entry is eligible, and so has a verdict that says so.
  prove if season.advise_on(film, today) returns advice {
    if advice.recommendation.entries.first() is some(entry) {
      advice.eligible.has(entry)
        and any verdict in advice.verdicts { verdict.entry == entry and verdict.is_eligible() }
    }
  }
}

// Until its festival is over, a standing entry is listed to keep or to withdraw.
pub proof fn no_entry_is_forgotten(season: Season, film: Film, today: Date) {
  claim if season.advise_on(film, today) returns advice {
    every entry in season.entries() {
      if today <= entry.festival.last_day
          and any made in film.entries { is_standing_in(made, entry) } {
        (any kept in advice.actions.keep { kept.entry == entry })
          or any withdrawal in advice.actions.withdraw { withdrawal.entry == entry }
      }
    }
  }

  prove if season.advise_on(film, today) returns advice {
    every entry in season.entries() {
      if today <= entry.festival.last_day {
        advice.verdicts.map(verdict => verdict.entry).has(entry)
      }
    }
  }
}

// A standing entry is given up only if the film isn't eligible for it, or for a clash with another
// standing entry that's kept.
pub proof fn no_entry_is_given_up_for_a_new_one(season: Season, film: Film, today: Date) {
  claim if season.advise_on(film, today) returns advice {
    every withdrawal in advice.actions.withdraw {
      if withdrawal.obstacle is some(obstacle) {
        advice.recommendation.entries.has(rival_in(obstacle))
          and any made in film.entries { is_standing_in(made, rival_in(obstacle)) }
      } else {
        not advice.eligible.has(withdrawal.entry)
      }
    }
  }

  eligible_entries_are_listed_and_judged(season, film, today)
  if season.advise_on(film, today) returns advice {
    prove every entry in advice.eligible { season.entries().has(entry) }
    prove every one in advice.eligible {
      every other in advice.eligible {
        if one.is_at(other.festival) and is_standing(film, one) and is_standing(film, other) {
          one == other
        }
      }
    } by {
      one_entry_stands_at_a_festival(season, film, today, one, other)
    }

    standing_entries_come_first(film, advice.eligible, season.atlas)
    a_standing_entry_is_chosen_or_left_out(film, advice.eligible, season.atlas)
    prove every withdrawal in advice.actions.withdraw {
      is_standing(film, withdrawal.entry)
        and not advice.recommendation.entries.has(withdrawal.entry)
    }

    prove every entry in advice.eligible {
      if is_standing(film, entry) and not advice.recommendation.entries.has(entry) {
        any left in advice.recommendation.left_out { left.entry == entry }
      }
    }
  }
}

proof fn one_entry_stands_at_a_festival(
  season: Season,
  film: Film,
  today: Date,
  one: Entry,
  other: Entry,
) {
  require is_valid_record(film, season.festivals, today)
  claim if season.entries() returns entries
      and entries.has(one)
      and entries.has(other)
      and one.is_at(other.festival)
      and is_standing(film, one)
      and is_standing(film, other) {
    one == other
  }
}

proof fn standing_entries_come_first(film: Film, eligible: [Entry], atlas: Atlas) {
  spec candidates = by_priority(film, eligible)
  claim if recommend(candidates, atlas) returns choice {
    every left in choice.left_out {
      if is_standing(film, left.entry) {
        is_standing(film, rival_in(left.obstacle)) and choice.entries.has(rival_in(left.obstacle))
      }
    }
  }

  claim if recommend(candidates, atlas) returns choice {
    every entry in eligible {
      if is_standing(film, entry) {
        (any left in choice.left_out { left.entry == entry }) or any chosen in choice.entries {
          chosen.is_at(entry.festival) and is_standing(film, chosen)
        }
      }
    }
  }
}

proof fn a_standing_entry_is_chosen_or_left_out(film: Film, eligible: [Entry], atlas: Atlas) {
  require every one in eligible {
    every other in eligible {
      if one.is_at(other.festival) and is_standing(film, one) and is_standing(film, other) {
        one == other
      }
    }
  }

  claim if recommend(by_priority(film, eligible), atlas) returns choice {
    every entry in eligible {
      if is_standing(film, entry) and not choice.entries.has(entry) {
        any left in choice.left_out { left.entry == entry }
      }
    }
  }

  standing_entries_come_first(film, eligible, atlas)
}
