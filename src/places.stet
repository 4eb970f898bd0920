// Places, and the regions that contain them. A region is just a place with others inside it.
// Regions may overlap: Belfast is in both the UK and the island of Ireland.

import graph { Graph }
import json { Json }
import unicode

// The region that contains every place. It's in every atlas without being listed.
pub const world = "World"

// A place, and the regions that it lies wholly inside. Regions further out needn't be repeated.
pub data Place is Json { name: Text, within: List<Text> = [] }

pub type AtlasError = repeated(Text) | unknown_region(place: Text, region: Text) | circular(Text)

AtlasError is Shown {
  fn text(self) -> Text {
    match self {
      :repeated(name) => "there's already a place called \"{name}\""
      :unknown_region(place, region) =>
        "\"{place}\" is within \"{region}\", which isn't in the list of places"
      :circular(name) => "the regions around \"{name}\" contain each other in a circle"
    }
  }
}

pub type Atlas {
  regions_of: Map<Text, Set<Text>>,   // for each place, all that contain it, including itself
  overlapping: Map<Text, Set<Text>>,  // for each region, all that share a place with it
}
  // The world is in nothing else.
  claim every region: Text { @contains(region, world) == (region == world) }

  // Only a place that the atlas has can contain another.
  claim every region: Text, place: Text {
    if @contains(region, place) { @has(region) }
  }

  // Whatever is in a region is in every region around that one.
  claim every outer: Text, inner: Text, place: Text {
    if @contains(outer, inner) and @contains(inner, place) { @contains(outer, place) }
  }

  // Two regions overlap exactly when some place is in both.
  claim every one: Text, other: Text {
    @overlap(one, other) == any place: Text { @contains(one, place) and @contains(other, place) }
  }

// Builds an atlas from places in any order.
pub fn Atlas.new(places: [Place]) -> Atlas fails AtlasError {
  claim if succeeds {
    every place in places { result.records(place) }
  }

  // Apart from the world, it has no place that wasn't listed.
  claim if succeeds {
    every name: Text {
      result.has(name) == (name == world or any place in places { place.name == name })
    }
  }

  check_names(places)
  just_the_world: Map<Text, Set<Text>> = Map.of_pairs([(world, Set.of([world]))])
  var atlas = Atlas { regions_of: just_the_world, overlapping: just_the_world }

  order = outermost_first(places)
  for done, at in order {
    invariant every earlier in order[..done] { atlas.records(places[earlier]) }
    invariant every name: Text {
      if atlas.has(name) {
        name == world or any place in places { place.name == name }
      }
    }

    atlas.add(places[at])
  }

  atlas
}

// The places' positions, with each region before the places within it. If there's no such order,
// the first place that's in a circle, or within one, is blamed.
fn outermost_first(places: [Place]) -> List<u32> {
  claim if succeeds {
    every at in 0..places.size { result.has(u32(at)) }
  }

  var positions = Map<Text, Int>()
  for at, place in places { positions[place.name] = at }
  within = Graph.of(places, (edges, place) => {
    for region in place.within {
      if region != world { edges.add(positions[region]) }
    }
  })

  within.reverse_toposort() catch _ {
    is_in_circle = within.cycles().map(circle => circle is not none)
    first = within.ancestors(is_in_circle).find(true) else panic("there's a circle")
    fail AtlasError.circular(places[first].name)
  }
}

// Names that differ only in case are refused too, since they'd split one place into two.
fn check_names(places: [Place]) {
  var keys = Set.of([unicode.name_key(world)])
  for place in places {
    if not keys.add(unicode.name_key(place.name)) { fail AtlasError.repeated(place.name) }
  }

  names = Set.of(places.map(place => place.name))
  for place in places {
    for region in place.within {
      if region != world and not names.has(region) {
        fail AtlasError.unknown_region(place.name, region)
      }
    }
  }
}

// The place is in itself, the world and whatever contains a region that it's within, and no more.
// It doesn't contain those regions in turn, since a circle could put its places in any region.
pub spec fn Atlas.records(self, place: Place) -> Bool {
  @has(place.name)
    and (every parent in place.within { @has(parent) and not @contains(place.name, parent) })
    and every region: Text {
      @contains(region, place.name)
        == (region == place.name
          or region == world
          or any parent in place.within { @contains(region, parent) })
    }
}

fn Atlas.add(edit self, place: Place) {
  require not @has(place.name), place.within.all(parent => @has(parent))
  claim @records(place)
  claim every name: Text { @has(name) == (name == place.name or (old self).has(name)) }
  claim every other: Place {
    if (old self).records(other) { @records(other) }
  }

  var regions = Set.of([place.name, world])
  for at, parent in place.within {
    invariant every region: Text {
      regions.has(region)
        == (region == place.name
          or region == world
          or any done in place.within[..at] { @contains(region, done) })
    }

    regions.add_all(@regions_of[parent])
  }

  link_all(edit @overlapping, regions)
  @regions_of[place.name] = regions
}

// Links each of the names to all of them.
fn link_all(edit links: Map<Text, Set<Text>>, names: Set<Text>) {
  claim every one: Text, other: Text {
    is_linked(links, one, other)
      == (is_linked(old links, one, other) or (names.has(one) and names.has(other)))
  }

  for name in names {
    invariant every one: Text, other: Text {
      is_linked(links, one, other)
        == (is_linked(old links, one, other)
          or (names.has(one) and not _rest.has(one) and names.has(other)))
    }

    links.get_or_insert(name, Set()).add_all(names)
  }
}

fn is_linked(links: Map<Text, Set<Text>>, one: Str, other: Str) -> Bool {
  links.get(one) is some(linked) and linked.has(other)
}

pub fn Atlas.has(self, name: Str) -> Bool { @regions_of.has(name) }

// A place contains itself.
pub fn Atlas.contains(self, region: Str, place: Str) -> Bool {
  is_linked(@regions_of, place, region)
}

// Whether some place is in both regions.
pub fn Atlas.overlap(self, one: Str, other: Str) -> Bool { is_linked(@overlapping, one, other) }
