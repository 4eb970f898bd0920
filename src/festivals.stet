// Festivals, and the rules that they publish.

import json { Json }
import time { Date }
import ./films { RunningTime }
import ./places { Atlas }
import ./showings { Audience }

pub data Festival is Json {
  name: Text,
  deadline: Date? = none,  // its last day for entries
  first_day: Date,
  last_day: Date,
  audiences: Audiences,          // how it shows the films that it selects
  ages_on: Date,                 // its reference date for the makers' ages
  premiere_in: List<Text> = [],  // areas where a film must be unseen, whatever its category
  categories: Categories,
}
  where first_day <= last_day, "last_day is before first_day",
    not (deadline is some(date) and date >= first_day), "deadline isn't before first_day"

pub type Audiences = List<Audience> where not it.is_empty(), "needs at least one audience"
pub type Categories = List<Category> where not it.is_empty(), "needs at least one category"

// Each limit includes its own value, and one that's left out doesn't apply.
pub data Category is Json {
  name: Text,
  min_time: RunningTime? = none,
  max_time: RunningTime? = none,
  min_age: Age? = none,
  max_age: Age? = none,
  age_of: AgeBasis = :every_maker,
  adults_may_do: AdultHelp = :anything,
  premiere_in: List<Text> = [],  // areas besides the festival's own
}
  where is_in_order(min_time?.seconds, max_time?.seconds), "min_time is above max_time",
    is_in_order(min_age, max_age), "min_age is above max_age"

fn is_in_order(min: Int?, max: Int?) -> Bool {
  not (min is some(low) and max is some(high) and low > high)
}

pub type Age = Int where it >= 0

pub type AgeBasis = every_maker | oldest_maker

pub AgeBasis is Json

pub type AdultHelp = anything | only(List<Text>) | anything_except(List<Text>)

pub AdultHelp is Json

pub fn AdultHelp.allows(self, job: Text) -> Bool {
  match self {
    :anything => true
    :only(jobs) => jobs.has(job)
    :anything_except(jobs) => not jobs.has(job)
  }
}

// One category of one festival, which a film might be entered in. An entry that the teacher has
// really made, as in `film.entries`, is a Submission.
pub data Entry { festival: Frozen<Festival>, category: Frozen<Category> }

// An entry for each category, in order.
pub fn Festival.entries(self) -> List<Entry> {
  festival = Frozen.of(self)
  @categories.map(category => Entry { festival, category: Frozen.of(category) })
}

// A season's festivals have different names.
pub fn Entry.is_at(self, festival: Festival) -> Bool { @festival.name == festival.name }

// Whether a showing to this audience breaks a premiere condition of the festival or the category.
pub spec fn Entry.excludes(self, audience: Audience, atlas: Atlas) -> Bool {
  any area in @festival.premiere_in + @category.premiere_in { audience.counts_in(area, atlas) }
}

// Whether the entry needs the premiere in this area, and a showing to this audience uses it up.
pub spec fn Entry.loses(self, area: Text, audience: Audience, atlas: Atlas) -> Bool {
  (@festival.premiere_in.has(area) or @category.premiere_in.has(area))
    and audience.counts_in(area, atlas)
}

// The first area whose premiere this entry needs, and a showing to this audience would use up.
pub fn Entry.premiere_lost_to(self, audience: Audience, atlas: Atlas) -> Text? {
  claim (result is not none) == @excludes(audience, atlas)
  claim if result is some(area) { @loses(area, audience, atlas) }

  @festival.premiere_in.first_where(area => audience.counts_in(area, atlas))
    else @category.premiere_in.first_where(area => audience.counts_in(area, atlas))
}

// The same, for a showing to all of another festival's audiences. A festival never spoils itself.
pub fn Entry.premiere_lost_at(self, festival: Festival, atlas: Atlas) -> Text? {
  claim (result is not none) == @excludes_festival(festival, atlas)
  claim if result is some(area) {
    any audience in festival.audiences { @loses(area, audience, atlas) }
  }

  if @is_at(festival) { return none }

  for audience in festival.audiences {
    if @premiere_lost_to(audience, atlas) is some(area) { return area }
  }

  none
}

pub spec fn Entry.excludes_festival(self, festival: Festival, atlas: Atlas) -> Bool {
  festival.name != @festival.name
    and any audience in festival.audiences { @excludes(audience, atlas) }
}
