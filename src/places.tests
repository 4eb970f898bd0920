import ./samples { sample_atlas, sample_places }

fn regions_around(place: Str) -> List<Text> {
  atlas = sample_atlas()
  sample_places().map(region => region.name).filter(region => atlas.contains(region, place))
}

test "a place is in itself and in every region around it" {
  expect regions_around("Bristol") == ["Bristol", "Europe", "UK", "England"]
  expect regions_around("Belfast") == ["Europe", "UK", "Ireland", "Belfast"]
  expect regions_around("Europe") == ["Europe"]
  expect regions_around(world).is_empty()
}

test "the world contains every place" {
  expect sample_atlas().contains(world, each("Bristol", "Chicago", world))
}

test "regions overlap if they share a place" {
  atlas = sample_atlas()
  expect atlas.overlap("UK", "Ireland")
  expect atlas.overlap("London", "Europe") and atlas.overlap("Europe", "London")
  expect not atlas.overlap("England", "Ireland")
  expect not atlas.overlap("London", "Bristol")
}

test "a place can be listed only once, in any case" {
  expect Atlas([Place { name: "UK" }, Place { name: "uk" }]) fails :repeated("uk")
  expect Atlas([Place { name: "World" }]) fails :repeated("World")
}

test "a region has to be listed, unless it's the world" {
  expect Atlas([Place { name: "Bath", within: ["UK"] }]) fails :unknown_region("Bath", "UK")
  expect Atlas([Place { name: "Bath", within: [world] }]).has("Bath")
}

test "regions can't contain each other" {
  expect Atlas([Place { name: "A", within: ["A"] }]) fails :circular("A")
  expect Atlas([
    Place { name: "A", within: ["B"] },
    Place { name: "B", within: ["A"] },
  ]) fails :circular("A")
}
