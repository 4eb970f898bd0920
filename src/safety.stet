// Proofs that a teacher who follows the advice comes to no harm, filed by the rules in NOTES.md.
// The claims beside the code say what it works out, and the proofs in safety/ say what that means
// for her.
//
// Rule                       Claims beside the code                    Proofs in safety/
// 1. Where a showing counts  Atlas.new, Audience.counts_in
// 2. Ages                    Maker.age_on, refusals
// 3. Verdicts                refusals, Season.advise_on                verdicts.stet
// 4. Warnings                showing_risk, festival_risk, find_doubts  warnings.stet
// 5. Choosing entries        recommend, by_priority, find_actions      choosing_entries.stet
// 6. Waiting                 timing                                    waiting.stet
// 7. Spelling                Season.new, check_film, check_record
// 8. What's ruled out                                                  ruled_out.stet
// 9. Shown at a festival     Season.advise_on                          shown_at_a_festival.stet
//
// In each file, the `pub` proofs are the promises, and the private ones after them are only steps.
// This file has the terms that they share. Those are written apart from the library's own ideas of
// standing, spoiled and so on, so that they can't share a mistake in them. Don't merge the two.

part safety/verdicts, safety/warnings, safety/choosing_entries, safety/waiting
part safety/ruled_out, safety/shown_at_a_festival

import time { Date }
import ./actions { by_priority }
import ./clashes { disqualifies, festival_risk }
import ./doubts { Doubt, find_doubts }
import ./eligibility { is_eligible }
import ./festival_showings { without_own_showings }
import ./festivals { Entry, Festival }
import ./films { Film, Submission }
import ./places { Atlas }
import ./recommendation { recommend, rival_in }
import ./record { is_valid_record }
import ./season { Season }
import ./showings { Audience, Showing }
import ./submissions { barrier, is_standing }
import ./verdicts { eligible_entries }

// A showing to this audience uses up none of the premieres that the entry needs.
spec fn keeps_premiere(entry: Entry, audience: Audience, atlas: Atlas) -> Bool {
  opaque

  claim result == not entry.excludes(audience, atlas)

  (every area in entry.festival.premiere_in { not reaches(audience, area, atlas) })
    and every area in entry.category.premiere_in { not reaches(audience, area, atlas) }
}

// Whether the public can watch from somewhere that's known to be in the area.
spec fn reaches(audience: Audience, area: Text, atlas: Atlas) -> Bool {
  match audience {
    :screening(place) => atlas.contains(area, place)
    :online => true
    :online_in(regions) => any region in regions {
      any part: Text { atlas.contains(area, part) and atlas.contains(region, part) }
    }
    :private => false
  }
}

// The teacher made this entry in this category.
spec fn is_for(made: Submission, entry: Entry) -> Bool {
  made.festival == entry.festival.name and made.category == entry.category.name
}

// She made it in this category, and it hasn't been rejected or withdrawn.
spec fn is_standing_in(made: Submission, entry: Entry) -> Bool {
  is_for(made, entry) and made.status != :rejected and made.withdrawn_on is none
}

spec fn was_standing_as_it_began(made: Submission, festival: Festival) -> Bool {
  made.festival == festival.name
    and made.status != :rejected
    and (if made.withdrawn_on is some(date) { festival.first_day <= date })
}

// A festival may excuse a film from its rules, so an entry counts even if it isn't eligible.
spec fn is_entered_or_open(festival: Festival, film: Film, eligible: [Entry]) -> Bool {
  (any entry in eligible { entry.festival == festival }) or any made in film.entries {
    made.festival == festival.name and made.status != :rejected and made.withdrawn_on is none
  }
}

// The showing has the festival's name, one of its audiences and one of its days.
spec fn is_own(showing: Showing, festival: Festival) -> Bool {
  showing.name == festival.name
    and festival.audiences.has(showing.audience)
    and festival.first_day <= showing.date <= festival.last_day
}

// A step for several proofs: what advise_on's exact claim about `eligible` means for each entry.
proof fn eligible_entries_are_listed_and_judged(season: Season, film: Film, today: Date?) {
  claim if season.advise_on(film, today) returns advice {
    advice.eligible == eligible_entries(advice.verdicts)
  }

  claim if season.advise_on(film, today) returns advice {
    every entry in advice.eligible {
      season.festivals.has(entry.festival) and entry.festival.categories.has(entry.category)
    }
  }

  claim if season.advise_on(film, today) returns advice {
    every entry in advice.eligible {
      is_eligible(without_own_showings(film, advice.shown_by), advice.shown_by, entry, season.atlas)
        and advice.verdicts.map(verdict => verdict.entry).has(entry)
    }
  }
}
