// The library's front door. Build a Season from the festivals' rules, and ask it about each film.

import time { Date }
import ./actions { by_priority, find_actions }
import ./advice { Advice }
import ./calendar { is_over }
import ./clashes { festival_risk, showing_risk }
import ./doubts { find_doubts }
import ./eligibility { is_eligible, refusals }
import ./festival_showings { is_unconfirmed, was_shown_at, without_own_showings }
import ./festivals { Entry, Festival }
import ./films { Film }
import ./names { NameError, are_distinct, check_distinct, check_festival, check_film }
import ./names { is_valid_festival, is_valid_film }
import ./overdue { is_overdue, rescheduled }
import ./places { Atlas }
import ./recommendation { are_compatible, recommend }
import ./record {
  ProgressError, are_valid_deadlines, check_deadlines, check_record, is_valid_record,
}
import ./submissions { barrier, stands_at }
import ./verdicts { eligible_entries, judge }
import ./waiting { timing }

pub type Season {
  pub readonly atlas: Atlas,
  jobs: List<Text>,
  pub readonly festivals: List<Festival>,
}
  // A film's entries go by name, so a name has to mean just one festival, or one of its categories.
  claim every one in @festivals {
    every other in @festivals {
      if one.name == other.name { one == other }
    }
  }
  claim every festival in @festivals {
    every one in festival.categories {
      every other in festival.categories {
        if one.name == other.name { one == other }
      }
    }
  }

// `jobs` names all that adults might do. Festivals and their categories go in order of preference.
pub fn Season.new(
  take atlas: Atlas,
  take jobs: List<Text>,
  take festivals: List<Festival>,
) -> Season fails NameError {
  claim if succeeds {
    result.festivals == old festivals
      and result.jobs == old jobs
      and identical(result.atlas, old atlas)
  }

  // A season is refused exactly when a name is repeated or misspelled.
  claim succeeds
    == (are_distinct(old jobs)
      and are_distinct((old festivals).map(festival => festival.name))
      and every festival in old festivals { is_valid_festival(festival, old atlas, old jobs) })

  check_distinct("job", jobs)
  check_distinct("festival", festivals.map(festival => festival.name))
  for festival in festivals { check_festival(festival, atlas, jobs) }
  Season { atlas, jobs, festivals }
}

// Advice that goes by no date, and so panics if it's given a deadline or an entry. It can't fail
// for those, since its callers may have listed the failures that they expect.
pub fn Season.advise(self, film: Film) -> Advice fails NameError {
  claim succeeds == is_valid_film(film, @atlas, @jobs)
  claim if succeeds { @advise_on(film, none) returns advice and advice == result }

  @advise_on(film, none) catch ProgressError(e) { panic("{e}, so call advise_on") }
}

// Advice for the season as it stands today.
//
// Each claim here is a promise: when the call fails, and then just what each field of the advice
// holds. What follows from them, and the steps that it takes to prove that, are in safety/.
pub fn Season.advise_on(self, film: Film, today: Date?) -> Advice fails NameError | ProgressError {
  spec as_judged =
    without_own_showings(film, @festivals.filter(festival => was_shown_at(film, festival, today)))

  // Only a mistake in a name, a date or an entry is refused.
  claim succeeds
    == (is_valid_film(film, @atlas, @jobs)
      and are_valid_deadlines(@festivals, today)
      and is_valid_record(film, @festivals, today))
  claim if fails NameError(_) { not is_valid_film(film, @atlas, @jobs) }

  // What has happened so far.
  claim if succeeds {
    result.shown_by == @festivals.filter(festival => was_shown_at(film, festival, today))
      and result.unconfirmed == @festivals.filter(festival => is_unconfirmed(film, festival, today))
      and result.overdue == film.planned_showings.filter(showing => is_overdue(showing, today))
  }

  // Each category has a verdict, with all of its reasons, unless its festival is over.
  claim if succeeds {
    result.verdicts.map(verdict => verdict.entry)
      == @entries().filter(entry => not is_over(entry.festival, today))
  }

  claim if succeeds {
    every verdict in result.verdicts {
      verdict.refusals.is_empty() == is_eligible(as_judged, result.shown_by, verdict.entry, @atlas)
        and verdict.refusals == refusals(as_judged, result.shown_by, verdict.entry, @atlas)
        and verdict.barrier == barrier(film, verdict.entry, today)
    }
  }

  // The eligible entries stay in order of preference, which the recommendation goes by.
  claim if succeeds {
    result.eligible == @entries()
      .filter(entry => not is_over(entry.festival, today))
      .filter(
        entry => is_eligible(as_judged, result.shown_by, entry, @atlas)
          and barrier(film, entry, today) is none
      )
  }

  // Each planned showing is tested against them, as is each festival that may yet show the film.
  claim if succeeds {
    result.showing_risks == film.planned_showings.map(
      showing => showing_risk(rescheduled(showing, today), result.eligible, @atlas)
    )
  }

  claim if succeeds {
    result.festival_risks.map(risk => risk.festival)
      == @festivals.filter(festival => is_in_play(film, festival, result.eligible, today))
  }

  claim if succeeds {
    every risk in result.festival_risks {
      risk == festival_risk(risk.festival, result.eligible, @atlas)
    }
  }

  claim if succeeds {
    result.doubts == find_doubts(
      as_judged,
      result.shown_by,
      result.festival_risks.map(risk => risk.festival),
      result.eligible,
      @atlas,
    )
  }

  // The recommendation is chosen from them, and the actions and the waits follow it.
  claim if succeeds {
    result.recommendation == recommend(by_priority(film, result.eligible), @atlas)
      and are_compatible(result.recommendation.entries, @atlas)
      and every entry in result.recommendation.entries { result.eligible.has(entry) }
  }

  claim if succeeds {
    result.actions
      == find_actions(film, result.verdicts.map(verdict => verdict.entry), result.recommendation)
  }

  claim if succeeds {
    result.timings == film.planned_showings.map(
      showing => timing(rescheduled(showing, today), result.recommendation.entries, @atlas)
    )
  }

  // The film is checked as it was written, so a festival's own showing can't hide a mistake.
  check_film(film, @atlas, @jobs)
  check_deadlines(@festivals, today)
  check_record(film, @festivals, today)

  // `judged`, which the claims call `as_judged`, is the film without any festival's own showing,
  // and is otherwise the same. Only the verdicts and the doubts look at past showings, so they get
  // `judged`, and everything else gets `film`.
  shown_by = @festivals.filter(festival => was_shown_at(film, festival, today))
  judged = without_own_showings(film, shown_by)

  planned = film.planned_showings.map(showing => rescheduled(showing, today))
  listed = @entries().filter(entry => not is_over(entry.festival, today))
  verdicts = judge(judged, shown_by, listed, today, @atlas)
  eligible = eligible_entries(verdicts)
  in_play = @in_play(film, eligible, today)
  recommendation = recommend(by_priority(film, eligible), @atlas)
  Advice {
    verdicts,
    eligible,
    showing_risks: planned.map(showing => showing_risk(showing, eligible, @atlas)),
    festival_risks: in_play.map(festival => festival_risk(festival, eligible, @atlas)),
    recommendation,
    timings: planned.map(showing => timing(showing, recommendation.entries, @atlas)),
    doubts: find_doubts(judged, shown_by, in_play, eligible, @atlas),
    actions: find_actions(film, listed, recommendation),
    shown_by,
    unconfirmed: @festivals.filter(festival => is_unconfirmed(film, festival, today)),
    overdue: film.planned_showings.filter(showing => is_overdue(showing, today)),
  }
}

// The festivals that may yet show the film: those that it could enter, and those where its entry is
// standing, since they may excuse it from their rules.
fn Season.in_play(self, film: Film, eligible: [Entry], today: Date?) -> List<Festival> {
  claim result == @festivals.filter(festival => is_in_play(film, festival, eligible, today))

  @festivals.filter(festival => {
    eligible.any(entry => entry.is_at(festival))
      or (not is_over(festival, today)
        and film.entries.any(made => stands_at(made, festival, :now)))
  })
}

spec fn is_in_play(film: Film, festival: Festival, eligible: [Entry], today: Date?) -> Bool {
  (any entry in eligible { entry.festival.name == festival.name })
    or (not is_over(festival, today) and any made in film.entries {
      made.festival == festival.name and made.status != :rejected and made.withdrawn_on is none
    })
}

// Every category of every festival, in order of preference.
pub fn Season.entries(self) -> List<Entry> {
  claim result.map(entry => (entry.festival.value, entry.category.value))
    == @festivals.flat_map(festival => festival.categories.map(category => (festival, category)))

  // No film is judged by one festival's dates and another's category.
  claim every entry in result {
    @festivals.has(entry.festival) and entry.festival.categories.has(entry.category)
  }

  claim every festival in @festivals {
    every category in festival.categories {
      any entry in result { entry.festival == festival and entry.category == category }
    }
  }

  @festivals.flat_map(festival => festival.entries())
}
