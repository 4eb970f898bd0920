// Showings of a film, and the areas in which each one counts as public.

import json { Json }
import time { Date }
import ./places { Atlas }

pub type Regions = List<Text> where not it.is_empty(), "needs at least one region"

// Who can see a showing.
pub type Audience =
  | screening(Text)     // the public, at this place
  | online              // anyone, anywhere
  | online_in(Regions)  // anyone in these regions
  | private             // only invited people, in a room or behind a password

pub Audience is Json

pub data Showing is Json { name: Text, date: Date, audience: Audience }

// Whether a showing to this audience uses up the film's premiere in the area.
pub fn Audience.counts_in(self, area: Str, atlas: Atlas) -> Bool {
  claim if self is :screening(place) { result == atlas.contains(area, place) }
  claim if self is :online { result }
  claim if self is :private { not result }

  // A posting counts if someone could watch it from inside the area.
  claim if self is :online_in(regions) {
    result == any region in regions {
      any viewer: Text {
        atlas.contains(region, viewer) and atlas.contains(area, viewer)
      }
    }
  }

  match self {
    :screening(place) => atlas.contains(area, place)
    :online => true
    :online_in(regions) => regions.any(region => atlas.overlap(region, area))
    :private => false
  }
}
