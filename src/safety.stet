// What must never happen to a teacher who follows the advice: that a recommended entry has lost its
// premiere by the day it's shown. These claims don't use the library's own ideas of eligible,
// spoiled and compatible, so that they can't share a mistake in those.

import time { Date }
import ./actions { by_priority }
import ./clashes { disqualifies, festival_risk }
import ./doubts { Doubt, find_doubts }
import ./eligibility { is_eligible }
import ./festival_showings { without_own_showings }
import ./festivals { Entry, Festival }
import ./films { Film, Submission }
import ./places { Atlas }
import ./recommendation { recommend, rival_in }
import ./record { is_valid_record }
import ./season { Season }
import ./showings { Audience, Showing }
import ./submissions { barrier, is_standing }
import ./verdicts { eligible_entries }

// The one exception is a showing by the entry's own festival.
pub proof fn no_premiere_is_already_lost(season: Season, film: Film, today: Date?) {
  claim if season.advise_on(film, today) returns advice {
    every entry in advice.recommendation.entries {
      every past in film.past_showings {
        keeps_premiere(entry, past.audience, season.atlas)
          or (advice.shown_by.has(entry.festival) and is_own(past, entry.festival))
      }
    }
  }

  eligible_entries_are_listed_and_judged(season, film, today)
  if season.advise_on(film, today) returns advice {
    prove every entry in advice.eligible {
      every past in film.past_showings {
        if entry.excludes(past.audience, season.atlas) {
          any festival in advice.shown_by { is_own(past, festival) and entry.is_at(festival) }
        }
      }
    } by {
      only_its_own_showing_is_excused(film, advice.shown_by, entry, past, season.atlas)
    }

    prove every entry in advice.eligible {
      every festival in advice.shown_by {
        if entry.is_at(festival) { festival == entry.festival }
      }
    }
  }
}

pub proof fn no_premiere_is_lost_to_a_festival(season: Season, film: Film, today: Date?) {
  claim if season.advise_on(film, today) returns advice {
    every i, entry in advice.recommendation.entries {
      every j, other in advice.recommendation.entries {
        if i != j and other.festival.first_day <= entry.festival.last_day {
          every audience in other.festival.audiences {
            keeps_premiere(entry, audience, season.atlas)
          }
        }
      }
    }
  }
}

pub proof fn no_premiere_is_lost_to_a_planned_showing(
  season: Season,
  film: Film,
  today: Date?,
  date: Date,
) {
  claim if season.advise_on(film, today) returns advice {
    advice.timings.size == film.planned_showings.size
      and every at, planned in film.planned_showings {
        every entry in advice.recommendation.entries {
          if advice.timings[at].allows(date) and date <= entry.festival.last_day {
            keeps_premiere(entry, planned.audience, season.atlas)
          }
        }
      }
  }
}

pub proof fn no_premiere_survives_a_festival_that_has_shown_the_film(
  season: Season,
  film: Film,
  today: Date,
) {
  claim if season.advise_on(film, today) returns advice {
    every festival in season.festivals {
      every made in film.entries {
        if was_live_as_it_began(made, festival) and festival.first_day <= today {
          every entry in advice.eligible {
            every audience in festival.audiences {
              entry.festival.name == festival.name or keeps_premiere(entry, audience, season.atlas)
            }
          }
        }
      }
    }
  }

  prove if season.advise_on(film, today) returns advice {
    every festival in advice.shown_by {
      every entry in advice.eligible { not entry.excludes_festival(festival, season.atlas) }
    }
  }
}

// Keeping a fuller record costs nothing: the advice is the same wherever such a showing is listed.
pub proof fn listing_a_festivals_own_showing_changes_nothing(
  season: Season,
  film: Film,
  fuller: Film,
  at: Size,
  today: Date,
) {
  spec past = fuller.past_showings

  require at < past.size, film.past_showings == past[..at] + past[at + 1..]
  require film == Film { ..fuller, past_showings: film.past_showings }

  claim if season.advise_on(film, today) returns advice
      and season.advise_on(fuller, today) returns fuller_advice
      and any festival in advice.shown_by { is_own(past[at], festival) } {
    fuller_advice == advice
  }

  eligible_entries_are_listed_and_judged(season, film, today)
  eligible_entries_are_listed_and_judged(season, fuller, today)
  if season.advise_on(film, today) returns advice
      and season.advise_on(fuller, today) returns fuller_advice
      and any festival in advice.shown_by { is_own(past[at], festival) } {
    prove fuller_advice.shown_by == advice.shown_by
    an_own_showing_is_left_out(film, fuller, at, advice.shown_by)
    prove fuller_advice.verdicts.map(verdict => verdict.entry)
      == advice.verdicts.map(verdict => verdict.entry)
    prove fuller_advice.verdicts == advice.verdicts
    prove fuller_advice.eligible == advice.eligible
    prove fuller_advice.recommendation == advice.recommendation
    prove fuller_advice.actions == advice.actions
    prove fuller_advice.festival_risks.map(risk => risk.festival)
      == advice.festival_risks.map(risk => risk.festival)
    prove fuller_advice.festival_risks == advice.festival_risks
    prove fuller_advice.doubts == advice.doubts
  }
}

// Every other past showing still counts. advise_on's claims rely on that.
pub proof fn only_a_festivals_own_showing_is_left_out(film: Film, shown_by: [Festival]) {
  spec judged = without_own_showings(film, shown_by)

  claim film == Film { ..judged, past_showings: film.past_showings }
  claim every past: Showing {
    judged.past_showings.has(past)
      == (film.past_showings.has(past)
        and every festival in shown_by { not is_own(past, festival) })
  }
}

// Taking a film to have been shown costs it premieres, so that's never a silent guess.
pub proof fn no_showing_is_guessed_without_a_warning(season: Season, film: Film, today: Date) {
  claim if season.advise_on(film, today) returns advice {
    every festival: Festival {
      advice.unconfirmed.has(festival)
        == (advice.shown_by.has(festival) and every made in film.entries {
          if was_live_as_it_began(made, festival) { made.status != :selected }
        })
    }
  }
}

pub proof fn no_festival_spoils_a_category_without_a_warning(
  season: Season,
  film: Film,
  today: Date?,
  festival: Festival,
  entry: Entry,
) {
  require season.festivals.has(festival), festival.name != entry.festival.name
  require festival.first_day <= entry.festival.last_day
  require any audience in festival.audiences { not keeps_premiere(entry, audience, season.atlas) }
  claim if season.advise_on(film, today) returns advice
      and advice.eligible.has(entry)
      and is_entered_or_open(festival, film, advice.eligible) {
    any risk in advice.festival_risks {
      risk.festival == festival and any loss in risk.losses { loss.entry == entry }
    }
  }

  every_entered_or_open_festival_is_looked_at(season, film, today)
  prove disqualifies(festival, entry, season.atlas)
    and entry.excludes_festival(festival, season.atlas)
  if season.advise_on(film, today) returns advice and advice.eligible.has(entry) {
    prove not advice.shown_by.has(festival)
    spec found = festival_risk(festival, advice.eligible, season.atlas)
    prove found.losses.map(loss => loss.entry).has(entry)
    prove any loss in found.losses { loss.entry == entry }
    prove if is_entered_or_open(festival, film, advice.eligible) {
      any risk in advice.festival_risks { risk.festival == festival }
    }

    prove every risk in advice.festival_risks {
      if risk.festival == festival { risk == found }
    }

    prove if is_entered_or_open(festival, film, advice.eligible) {
      advice.festival_risks.has(found)
    }
  }
}

// Nor might it spoil one unnoticed, by screening somewhere that's partly in a premiere area.
pub proof fn no_festival_is_vague_without_a_warning(
  season: Season,
  film: Film,
  today: Date?,
  festival: Festival,
  entry: Entry,
  doubt: Doubt,
) {
  require season.festivals.has(festival), festival.name == doubt.showing
  require festival.audiences.has(:screening(doubt.place))
  require entry.festival.premiere_in.has(doubt.area) or entry.category.premiere_in.has(doubt.area)
  require season.atlas.overlap(doubt.area, doubt.place)
  require not season.atlas.contains(doubt.area, doubt.place)
  claim if season.advise_on(film, today) returns advice
      and advice.eligible.has(entry)
      and is_entered_or_open(festival, film, advice.eligible) {
    advice.doubts.has(doubt)
  }

  every_entered_or_open_festival_is_looked_at(season, film, today)
  if season.advise_on(film, today) returns advice and advice.eligible.has(entry) {
    spec judged = without_own_showings(film, advice.shown_by)
    spec in_play = advice.festival_risks.map(risk => risk.festival)
    prove if advice.shown_by.has(festival) or in_play.has(festival) {
      find_doubts(judged, advice.shown_by, in_play, advice.eligible, season.atlas).has(doubt)
    }
  }
}

pub proof fn no_new_entry_is_too_late_or_already_rejected(season: Season, film: Film, today: Date) {
  claim if season.advise_on(film, today) returns advice {
    every entry in advice.actions.enter {
      today < entry.festival.first_day
        and (if entry.festival.deadline is some(deadline) { today <= deadline })
        and every made in film.entries {
          made.festival != entry.festival.name or made.status != :rejected
        }
    }
  }
}

// So what's said here of the recommended entries holds of those to keep and to enter, together.
pub proof fn the_recommendation_is_what_to_keep_and_enter(
  season: Season,
  film: Film,
  today: Date?,
) {
  claim if season.advise_on(film, today) returns advice {
    every entry: Entry {
      advice.recommendation.entries.has(entry)
        == (advice.actions.enter.has(entry)
          or any kept in advice.actions.keep { kept.entry == entry })
    }
  }
}

// An entry is given up only if the film can't have it, or for a clash with another that's been
// made.
pub proof fn no_entry_is_given_up_for_a_new_one(season: Season, film: Film, today: Date) {
  claim if season.advise_on(film, today) returns advice {
    every withdrawal in advice.actions.withdraw {
      if withdrawal.obstacle is some(obstacle) {
        advice.recommendation.entries.has(rival_in(obstacle))
          and any made in film.entries { is_live(made, rival_in(obstacle)) }
      } else {
        not advice.eligible.has(withdrawal.entry)
      }
    }
  }

  eligible_entries_are_listed_and_judged(season, film, today)
  if season.advise_on(film, today) returns advice {
    prove every entry in advice.eligible { season.entries().has(entry) }
    prove every one in advice.eligible {
      every other in advice.eligible {
        if one.is_at(other.festival) and is_standing(film, one) and is_standing(film, other) {
          one == other
        }
      }
    } by {
      one_entry_stands_at_a_festival(season, film, today, one, other)
    }

    standing_entries_come_first(film, advice.eligible, season.atlas)
    a_standing_entry_is_chosen_or_left_out(film, advice.eligible, season.atlas)
    prove every withdrawal in advice.actions.withdraw {
      is_standing(film, withdrawal.entry)
        and not advice.recommendation.entries.has(withdrawal.entry)
    }

    prove every entry in advice.eligible {
      if is_standing(film, entry) and not advice.recommendation.entries.has(entry) {
        any left in advice.recommendation.left_out { left.entry == entry }
      }
    }
  }
}

// Nor is one given up because its festival has closed to new entries.
pub proof fn no_entry_is_barred_once_made(season: Season, film: Film, today: Date) {
  claim if season.advise_on(film, today) returns advice {
    every verdict in advice.verdicts {
      if any made in film.entries { is_live(made, verdict.entry) } { verdict.barrier is none }
    }
  }
}

pub proof fn no_category_is_barred_without_cause(season: Season, film: Film, today: Date) {
  claim if season.advise_on(film, today) returns advice {
    every verdict in advice.verdicts {
      match verdict.barrier {
        none => true
        some(:turned_down) => any made in film.entries {
          made.festival == verdict.entry.festival.name and made.status == :rejected
        }
        some(:entries_closed) => verdict.entry.festival.first_day <= today
          or (verdict.entry.festival.deadline is some(deadline) and deadline < today)
        some(:withdrawn(date)) => any made in film.entries {
          is_for(made, verdict.entry) and made.withdrawn_on == date
        }
      }
    }
  }
}

pub proof fn no_entry_is_forgotten(season: Season, film: Film, today: Date) {
  claim if season.advise_on(film, today) returns advice {
    every entry in season.entries() {
      if today <= entry.festival.last_day and any made in film.entries { is_live(made, entry) } {
        (any kept in advice.actions.keep { kept.entry == entry })
          or any withdrawal in advice.actions.withdraw { withdrawal.entry == entry }
      }
    }
  }

  prove if season.advise_on(film, today) returns advice {
    every entry in season.entries() {
      if today <= entry.festival.last_day {
        advice.verdicts.map(verdict => verdict.entry).has(entry)
      }
    }
  }
}

pub proof fn nothing_is_asked_of_a_withdrawn_entry(season: Season, film: Film, today: Date) {
  claim if season.advise_on(film, today) returns advice {
    every made in film.entries {
      if made.withdrawn_on is not none {
        (every kept in advice.actions.keep { not is_for(made, kept.entry) })
          and (every withdrawal in advice.actions.withdraw { not is_for(made, withdrawal.entry) })
          and (every entry in advice.actions.enter { not is_for(made, entry) })
          and every entry in advice.recommendation.entries { not is_for(made, entry) }
      }
    }
  }

  if season.advise_on(film, today) returns advice {
    prove every withdrawal in advice.actions.withdraw { is_standing(film, withdrawal.entry) }
    prove every entry in advice.recommendation.entries { barrier(film, entry, today) is none }
  }
}

// Nor does a withdrawal have to be struck from the record, to make room for the next entry.
pub proof fn an_advised_entry_can_be_added_beside_withdrawn_ones(
  season: Season,
  film: Film,
  fuller: Film,
  made: Submission,
  today: Date,
) {
  require fuller.entries == film.entries + [made], film == Film { ..fuller, entries: film.entries }
  require made.withdrawn_on is none
  require every earlier in film.entries {
    if earlier.festival == made.festival { earlier.withdrawn_on is not none }
  }

  claim if season.advise_on(film, today) returns advice
      and any entry in advice.actions.enter { is_for(made, entry) } {
    season.advise_on(fuller, today) succeeds
  }

  eligible_entries_are_listed_and_judged(season, film, today)
  nothing_is_asked_of_a_withdrawn_entry(season, film, today)
  if season.advise_on(film, today) returns advice
      and any entry in advice.actions.enter { is_for(made, entry) } {
    prove every entry in advice.actions.enter { advice.eligible.has(entry) }
    prove any festival in season.festivals {
      festival.name == made.festival
        and any category in festival.categories { category.name == made.category }
    }

    prove every earlier in film.entries {
      earlier.festival != made.festival or earlier.category != made.category
    }

    prove is_valid_record(fuller, season.festivals, today)
  }
}

// Unless the festival rejected the film in another category, which is then the reason in all.
pub proof fn a_withdrawn_category_is_barred_with_its_date(season: Season, film: Film, today: Date) {
  claim if season.advise_on(film, today) returns advice {
    every made in film.entries {
      every verdict in advice.verdicts {
        if made.withdrawn_on is some(date) and is_for(made, verdict.entry) {
          if any other in film.entries {
            other.festival == made.festival and other.status == :rejected
          } {
            verdict.barrier == :turned_down
          } else {
            verdict.barrier == :withdrawn(date)
          }
        }
      }
    }
  }
}

pub proof fn a_festival_shows_just_the_films_that_it_had_as_it_began(
  season: Season,
  film: Film,
  today: Date,
) {
  claim if season.advise_on(film, today) returns advice {
    every festival in season.festivals {
      advice.shown_by.has(festival)
        == (festival.first_day <= today
          and any made in film.entries { was_live_as_it_began(made, festival) })
    }
  }
}

// Recommending nothing would keep all of those, so that happens only if no category is open.
pub proof fn an_eligible_film_is_entered(season: Season, film: Film, today: Date?) {
  claim if season.advise_on(film, today) returns advice {
    advice.recommendation.entries.is_empty()
      == every verdict in advice.verdicts { not verdict.is_eligible() }
  }

  // The first candidate is taken, as nothing is in its way.
  prove if season.advise_on(film, today) returns advice {
    if advice.eligible.first() is some(entry) {
      by_priority(film, advice.eligible).has(entry) and not advice.recommendation.entries.is_empty()
    }
  }

  // The first recommended entry is eligible, and so has a verdict that says so.
  prove if season.advise_on(film, today) returns advice {
    if advice.recommendation.entries.first() is some(entry) {
      advice.eligible.has(entry)
        and any verdict in advice.verdicts { verdict.entry == entry and verdict.is_eligible() }
    }
  }
}

// What advise_on's exact claim about `eligible` means for each entry, as other proofs need it.
proof fn eligible_entries_are_listed_and_judged(season: Season, film: Film, today: Date?) {
  claim if season.advise_on(film, today) returns advice {
    advice.eligible == eligible_entries(advice.verdicts)
  }

  claim if season.advise_on(film, today) returns advice {
    every entry in advice.eligible {
      season.festivals.has(entry.festival) and entry.festival.categories.has(entry.category)
    }
  }

  claim if season.advise_on(film, today) returns advice {
    every entry in advice.eligible {
      is_eligible(without_own_showings(film, advice.shown_by), advice.shown_by, entry, season.atlas)
        and advice.verdicts.map(verdict => verdict.entry).has(entry)
    }
  }
}

// Another festival's showing is left out too, but that festival is still held against the entry.
proof fn only_its_own_showing_is_excused(
  film: Film,
  shown_by: [Festival],
  entry: Entry,
  past: Showing,
  atlas: Atlas,
) {
  claim if is_eligible(without_own_showings(film, shown_by), shown_by, entry, atlas)
      and film.past_showings.has(past)
      and entry.excludes(past.audience, atlas) {
    any festival in shown_by { is_own(past, festival) and entry.is_at(festival) }
  }
}

proof fn an_own_showing_is_left_out(film: Film, fuller: Film, at: Size, shown_by: [Festival]) {
  spec past = fuller.past_showings

  require at < past.size, film.past_showings == past[..at] + past[at + 1..]
  require any festival in shown_by { is_own(past[at], festival) }

  claim without_own_showings(fuller, shown_by).past_showings
    == without_own_showings(film, shown_by).past_showings
}

// One that's over can't clash any more, but has shown the film.
proof fn every_entered_or_open_festival_is_looked_at(season: Season, film: Film, today: Date?) {
  claim if season.advise_on(film, today) returns advice {
    every festival in season.festivals {
      if is_entered_or_open(festival, film, advice.eligible) {
        advice.shown_by.has(festival)
          or advice.festival_risks.map(risk => risk.festival).has(festival)
      }
    }
  }
}

proof fn one_entry_stands_at_a_festival(
  season: Season,
  film: Film,
  today: Date,
  one: Entry,
  other: Entry,
) {
  require is_valid_record(film, season.festivals, today)
  claim if season.entries() returns entries
      and entries.has(one)
      and entries.has(other)
      and one.is_at(other.festival)
      and is_standing(film, one)
      and is_standing(film, other) {
    one == other
  }
}

proof fn standing_entries_come_first(film: Film, eligible: [Entry], atlas: Atlas) {
  spec candidates = by_priority(film, eligible)
  claim if recommend(candidates, atlas) returns choice {
    every left in choice.left_out {
      if is_standing(film, left.entry) {
        is_standing(film, rival_in(left.obstacle)) and choice.entries.has(rival_in(left.obstacle))
      }
    }
  }

  claim if recommend(candidates, atlas) returns choice {
    every entry in eligible {
      if is_standing(film, entry) {
        (any left in choice.left_out { left.entry == entry }) or any chosen in choice.entries {
          chosen.is_at(entry.festival) and is_standing(film, chosen)
        }
      }
    }
  }
}

proof fn a_standing_entry_is_chosen_or_left_out(film: Film, eligible: [Entry], atlas: Atlas) {
  require every one in eligible {
    every other in eligible {
      if one.is_at(other.festival) and is_standing(film, one) and is_standing(film, other) {
        one == other
      }
    }
  }

  claim if recommend(by_priority(film, eligible), atlas) returns choice {
    every entry in eligible {
      if is_standing(film, entry) and not choice.entries.has(entry) {
        any left in choice.left_out { left.entry == entry }
      }
    }
  }

  standing_entries_come_first(film, eligible, atlas)
}

// The teacher made this entry, and it hasn't been rejected or withdrawn.
spec fn is_live(made: Submission, entry: Entry) -> Bool {
  is_for(made, entry) and made.status != :rejected and made.withdrawn_on is none
}

// A festival may excuse a film from its rules, so an entry counts even if it isn't eligible.
spec fn is_entered_or_open(festival: Festival, film: Film, eligible: [Entry]) -> Bool {
  (any entry in eligible { entry.festival == festival }) or any made in film.entries {
    made.festival == festival.name and made.status != :rejected and made.withdrawn_on is none
  }
}

spec fn was_live_as_it_began(made: Submission, festival: Festival) -> Bool {
  made.festival == festival.name
    and made.status != :rejected
    and (if made.withdrawn_on is some(date) { festival.first_day <= date })
}

spec fn is_own(showing: Showing, festival: Festival) -> Bool {
  showing.name == festival.name
    and festival.audiences.has(showing.audience)
    and festival.first_day <= showing.date <= festival.last_day
}

spec fn is_for(made: Submission, entry: Entry) -> Bool {
  made.festival == entry.festival.name and made.category == entry.category.name
}

spec fn keeps_premiere(entry: Entry, audience: Audience, atlas: Atlas) -> Bool {
  opaque

  claim result == not entry.excludes(audience, atlas)

  (every area in entry.festival.premiere_in { not reaches(audience, area, atlas) })
    and every area in entry.category.premiere_in { not reaches(audience, area, atlas) }
}

// Whether the public can watch from somewhere that's known to be in the area.
spec fn reaches(audience: Audience, area: Text, atlas: Atlas) -> Bool {
  match audience {
    :screening(place) => atlas.contains(area, place)
    :online => true
    :online_in(regions) => any region in regions {
      any part: Text { atlas.contains(area, part) and atlas.contains(region, part) }
    }
    :private => false
  }
}
