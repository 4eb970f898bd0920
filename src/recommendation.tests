import ./festivals { Category, Festival }
import ./samples { festival_in, london, sample_atlas }

fn bristol() -> Festival { festival_in("Bristol", "2027-03-01", "2027-03-02") }

fn choose(festivals: [Festival]) -> Recommendation {
  recommend(festivals.flat_map(festival => festival.entries()), sample_atlas())
}

fn chosen(festivals: [Festival]) -> List<Text> {
  choose(festivals).entries.map(entry => "{entry.festival.name} {entry.category.name}")
}

test "festivals that don't clash are all entered" {
  chicago = festival_in("Chicago", "2027-01-10", "2027-01-12", ["World"])
  belfast = festival_in("Belfast", "2027-05-17", "2027-05-17", ["Ireland"])
  expect chosen([belfast, london(["UK"]), chicago])
    == ["Belfast Open", "London Open", "Chicago Open"]
  expect chosen([]).is_empty()
}

test "of two that clash, the preferred one is entered" {
  at_london = london(["UK"]).entries()[0]
  at_bristol = bristol().entries()[0]
  expect choose([london(["UK"]), bristol()]) == Recommendation {
    entries: [at_london],
    left_out: [LeftOut { entry: at_bristol, obstacle: :would_spoil(at_london) }],
  }

  expect choose([bristol(), london(["UK"])]) == Recommendation {
    entries: [at_bristol],
    left_out: [LeftOut { entry: at_london, obstacle: :spoiled_by(at_bristol) }],
  }
}

test "a festival that's left out doesn't block another" {
  belfast = festival_in("Belfast", "2027-03-01", "2027-03-01")
  ireland = festival_in("Ireland", "2027-04-01", "2027-04-01", ["Ireland"])
  expect chosen([london(["UK"]), belfast, ireland]) == ["London Open", "Ireland Open"]
}

test "a film takes the first category that fits, and only that one" {
  chicago = Festival {
    ..festival_in("Chicago", "2027-10-01", "2027-10-02"),
    categories: [Category { name: "New", premiere_in: ["World"] }, Category { name: "Open" }],
  }

  expect chosen([chicago]) == ["Chicago New"]
  expect chosen([london(["UK"]), chicago]) == ["London Open", "Chicago Open"]
}
