// Places, and the regions that contain them. A region is just a place with others inside it.
// Regions may overlap: Belfast is in both the UK and the island of Ireland.

import json { Json }
import unicode

// The region that contains every place. It's in every atlas without being listed.
pub const world = "World"

// A place, and the regions that it lies wholly inside. Regions further out needn't be repeated.
pub data Place is Json { name: Text, within: List<Text> = [] }

pub type AtlasError = repeated(Text) | unknown_region(place: Text, region: Text) | circular(Text)

AtlasError is Shown {
  fn text(self) -> Text {
    match self {
      :repeated(name) => "there's already a place called \"{name}\""
      :unknown_region(place, region) =>
        "\"{place}\" is within \"{region}\", which isn't in the list of places"
      :circular(name) => "the regions around \"{name}\" contain each other in a circle"
    }
  }
}

// For each place, all the regions that contain it, including itself.
pub type Atlas { regions_of: Map<Text, Set<Text>> }

// Builds an atlas from places in any order.
pub fn Atlas.new(places: [Place]) -> Atlas {
  claim if succeeds {
    every place in places { result.records(place) }
  }

  check_names(places)
  var atlas = Atlas { regions_of: Map() }
  atlas.regions_of[world] = Set.of([world])

  var waiting = copy places
  while waiting.first() is some(first) {
    invariant every place in places { waiting.has(place) or atlas.records(place) }

    ready = waiting.find_where(place => place.within.all(region => atlas.has(region)))
      else fail AtlasError.circular(first.name)
    atlas.add(waiting.remove(ready))
  }

  atlas
}

// Names that differ only in case are refused too, since they'd split one place into two.
fn check_names(places: [Place]) {
  var keys = Set.of([unicode.name_key(world)])
  for place in places {
    if not keys.add(unicode.name_key(place.name)) { fail AtlasError.repeated(place.name) }
  }

  names = Set.of(places.map(place => place.name))
  for place in places {
    for region in place.within {
      if region != world and not names.has(region) {
        fail AtlasError.unknown_region(place.name, region)
      }
    }
  }
}

// The place is in itself, the world and whatever contains a region that it's within, and no more.
pub spec fn Atlas.records(self, place: Place) -> Bool {
  @has(place.name) and (every parent in place.within { @has(parent) }) and every region: Text {
    @contains(region, place.name)
      == (region == place.name
        or region == world
        or any parent in place.within { @contains(region, parent) })
  }
}

fn Atlas.add(edit self, place: Place) {
  require not @has(place.name), place.within.all(parent => @has(parent))
  claim @records(place)
  claim every other: Place {
    if (old self).records(other) { @records(other) }
  }

  var regions = Set.of([place.name, world])
  for at, parent in place.within {
    invariant every region: Text {
      regions.has(region)
        == (region == place.name
          or region == world
          or any done in place.within[..at] { @contains(region, done) })
    }

    regions.add_all(@regions_of[parent])
  }

  @regions_of[place.name] = regions
}

pub fn Atlas.has(self, name: Str) -> Bool { @regions_of.has(name) }

// A place contains itself.
pub fn Atlas.contains(self, region: Str, place: Str) -> Bool {
  @regions_of.get(place) is some(regions) and regions.has(region)
}

// Whether some place is in both regions.
pub fn Atlas.overlap(self, one: Str, other: Str) -> Bool {
  claim result == any place: Text { @contains(one, place) and @contains(other, place) }

  @regions_of.any((_, regions) => regions.has(one) and regions.has(other))
}
