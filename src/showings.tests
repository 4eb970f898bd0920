import ./samples { sample_atlas }

const areas: List<Text> = ["World", "Europe", "UK", "London", "Bristol", "Ireland", "Chicago"]

fn areas_reached(audience: Audience) -> List<Text> {
  atlas = sample_atlas()
  areas.filter(area => audience.counts_in(area, atlas))
}

test "a screening counts in every region that contains its location" {
  expect areas_reached(:screening("Bristol")) == ["World", "Europe", "UK", "Bristol"]
  expect areas_reached(:screening("Belfast")) == ["World", "Europe", "UK", "Ireland"]
  expect areas_reached(:screening("England")) == ["World", "Europe", "UK"]
}

test "an unrestricted posting counts everywhere" { expect areas_reached(:online) == areas }

test "a private showing counts nowhere" { expect areas_reached(:private).is_empty() }

test "a restricted posting counts wherever it can be watched" {
  expect areas_reached(:online_in(["England"])) == ["World", "Europe", "UK", "London", "Bristol"]
  expect areas_reached(:online_in(["Ireland", "Chicago"]))
    == ["World", "Europe", "UK", "Ireland", "Chicago"]
}

test "how each audience is written" {
  expect json.decode_strict<List<Audience>>(
    `[{"screening": "Bristol"}, "online", {"online_in": ["UK"]}, "private"]`
  ) == [:screening("Bristol"), :online, :online_in(["UK"]), :private]
  expect json.decode_strict<Audience>(`{"online_in": []}`) fails json.Error { .. }
}
