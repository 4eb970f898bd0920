// Finds screenings whose place is too vague to be sure of the advice. One "in England" doesn't
// count in London, but may have been there.

import ./festivals { Entry }
import ./films { Film }
import ./places { Atlas }
import ./showings { Audience }

// The screening is taken to be outside the premiere area, though part of its place is inside.
pub data Doubt { showing: Text, place: Text, area: Text }

// Looks at the film's own showings, and at those of the entries' festivals.
pub fn find_doubts(film: Film, entries: [Entry], atlas: Atlas) -> List<Doubt> {
  var areas = Set<Text>(), showings = List<(Text, Audience)>()
  for showing in film.past_showings + film.planned_showings {
    showings.push((showing.name, showing.audience))
  }

  for entry in entries {
    areas.extend(entry.festival.premiere_in + entry.category.premiere_in)
    for audience in entry.festival.audiences {
      showings.push_unique((entry.festival.name, audience))
    }
  }

  var doubts = List<Doubt>()
  for (showing, audience) in showings {
    :screening(place) = audience else continue
    for area in areas {
      if not atlas.contains(area, place) and atlas.overlap(area, place) {
        doubts.push(Doubt { showing, place, area })
      }
    }
  }

  doubts
}
