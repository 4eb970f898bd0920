import ./samples { sample_atlas, sample_places }

fn regions_around(place: Str) -> List<Text> {
  atlas = sample_atlas()
  sample_places().map(region => region.name).filter(region => atlas.contains(region, place))
}

test "a place is in itself and in every region around it" {
  expect regions_around("Bristol") == ["Bristol", "Europe", "UK", "England"]
  expect regions_around("Belfast") == ["Europe", "UK", "Ireland", "Belfast"]
  expect regions_around("Europe") == ["Europe"]
  expect regions_around(world).is_empty()
}

test "the world contains every place" {
  expect sample_atlas().contains(world, each("Bristol", "Chicago", world))
}

test "regions overlap if they share a place" {
  atlas = sample_atlas()
  expect atlas.overlap("UK", "Ireland")
  expect atlas.overlap("London", "Europe") and atlas.overlap("Europe", "London")
  expect not atlas.overlap("England", "Ireland")
  expect not atlas.overlap("London", "Bristol")
}

test "a place can be listed only once, in any case" {
  expect Atlas([Place { name: "UK" }, Place { name: "uk" }]) fails :repeated("uk")
  expect Atlas([Place { name: "World" }]) fails :repeated("World")
}

test "a region has to be listed, unless it's the world" {
  expect Atlas([Place { name: "Bath", within: ["UK"] }]) fails :unknown_region("Bath", "UK")
  expect Atlas([Place { name: "Bath", within: [world] }]).has("Bath")
}

test "regions can't contain each other" {
  expect Atlas([Place { name: "A", within: ["A"] }]) fails :circular("A")
  expect Atlas([
    Place { name: "A", within: ["B"] },
    Place { name: "B", within: ["A"] },
  ]) fails :circular("A")
}

// Whether a chain of one or more `within`s leads from the place to the region.
fn leads_to(places: [Place], place: Str, region: Str, steps_left: Int) -> Bool {
  steps_left > 0 and places.any(listed => {
    listed.name == place and listed.within.any(parent => {
      parent == region or leads_to(places, parent, region, steps_left - 1)
    })
  })
}

test "of all the ways to nest three places, just the circles are refused" {
  names: List<Text> = ["A", "B", "C"]
  places = names.map(name => Place { name, within: names.filter(_ => each(false, true)) })
  circle = names.filter(name => leads_to(places, name, name, names.size))

  // The first place that's in a circle, or within one, is blamed.
  if names.first_where(name => circle.any(region => leads_to(places, name, region, names.size)))
      is some(first) {
    expect Atlas(places) fails :circular(blamed) and blamed == first
    return
  }

  atlas = Atlas(places)
  for region in names {
    for place in names {
      expect atlas.contains(region, place)
        == (region == place or leads_to(places, place, region, names.size))
      expect atlas.overlap(region, place)
        == names.any(part => atlas.contains(region, part) and atlas.contains(place, part))
    }
  }
}
