// Finds screenings whose place is too vague to be sure of the advice. One "in England" doesn't
// count in London, but may have been there.

import ./festivals { Entry, Festival }
import ./films { Film }
import ./places { Atlas }
import ./showings { Audience }

// The screening is taken to be outside the premiere area, though part of its place is inside.
pub data Doubt { showing: Text, place: Text, area: Text }

// Looks at the film's own showings, and at those of the festivals that have shown it or may yet,
// for places that are partly in an area whose premiere one of the entries needs.
pub fn find_doubts(
  film: Film,
  shown_by: [Festival],
  in_play: [Festival],
  entries: [Entry],
  atlas: Atlas,
) -> List<Doubt> {
  claim every doubt: Doubt {
    result.has(doubt)
      == (is_shown(doubt.showing, :screening(doubt.place), film, shown_by, in_play)
        and is_needed(doubt.area, entries)
        and is_partly_in(doubt.place, doubt.area, atlas))
  }

  areas = premiere_areas(entries)
  named_showings(film, shown_by, in_play)
    .flat_map(((name, audience)) => doubts_in(name, audience, areas, atlas))
}

// One of the film's own showings, or one of those festivals, has this name and this audience.
spec fn is_shown(
  name: Text,
  audience: Audience,
  film: Film,
  shown_by: [Festival],
  in_play: [Festival],
) -> Bool {
  (any past in film.past_showings { past.name == name and past.audience == audience })
    or (any festival in shown_by { festival.name == name and festival.audiences.has(audience) })
    or (any planned in film.planned_showings {
      planned.name == name and planned.audience == audience
    })
    or any festival in in_play { festival.name == name and festival.audiences.has(audience) }
}

spec fn is_needed(area: Text, entries: [Entry]) -> Bool {
  any entry in entries {
    entry.festival.premiere_in.has(area) or entry.category.premiere_in.has(area)
  }
}

spec fn is_partly_in(place: Text, area: Text, atlas: Atlas) -> Bool {
  not atlas.contains(area, place)
    and any part: Text { atlas.contains(area, part) and atlas.contains(place, part) }
}

fn named_showings(film: Film, shown_by: [Festival], in_play: [Festival]) -> List<(Text, Audience)> {
  claim every name: Text, audience: Audience {
    result.has((name, audience)) == is_shown(name, audience, film, shown_by, in_play)
  }

  var showings = film.past_showings.map(showing => (showing.name, showing.audience))
  for festival in shown_by { add_festival(edit showings, festival) }
  showings += film.planned_showings.map(showing => (showing.name, showing.audience))
  for festival in in_play { add_festival(edit showings, festival) }

  showings
}

// A festival that's running has shown the film and is still in play, but is only asked about once.
fn add_festival(edit showings: List<(Text, Audience)>, festival: Festival) {
  claim every name: Text, audience: Audience {
    showings.has((name, audience))
      == ((old showings).has((name, audience))
        or (name == festival.name and festival.audiences.has(audience)))
  }

  for audience in festival.audiences { showings.push_unique((festival.name, audience)) }
}

fn premiere_areas(entries: [Entry]) -> List<Text> {
  claim every area: Text { result.has(area) == is_needed(area, entries) }

  Set.of(entries.flat_map(entry => entry.festival.premiere_in + entry.category.premiere_in)).keys()
}

fn doubts_in(showing: Text, audience: Audience, areas: [Text], atlas: Atlas) -> List<Doubt> {
  claim every doubt: Doubt {
    result.has(doubt)
      == (doubt.showing == showing
        and audience == :screening(doubt.place)
        and areas.has(doubt.area)
        and is_partly_in(doubt.place, doubt.area, atlas))
  }

  :screening(place) = audience else return []
  areas
    .filter(area => not atlas.contains(area, place) and atlas.overlap(area, place))
    .map(area => Doubt { showing, place, area })
}
