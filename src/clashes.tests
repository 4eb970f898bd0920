import ./samples { day, festival_in, london, sample_atlas }

fn london_loses_to(date: Str, audience: Audience) -> Text? {
  showing = Showing { name: "Gala", date: day(date), audience }
  lost_to_showing(showing, london(["UK"]).entries()[0], sample_atlas())
}

fn loss(cause: Festival, victim: Festival) -> Text? {
  lost_to_festival(cause, victim.entries()[0], sample_atlas())
}

test "a showing spoils a premiere up to the festival's last day" {
  expect london_loses_to(each("2020-01-01", "2027-05-14", "2027-05-16"), :online) == "UK"
  expect london_loses_to(each("2027-05-17", "9999-12-31"), :online) is none
}

test "a showing that's private or outside the area spoils nothing" {
  expect london_loses_to("2027-01-01", :screening("Bristol")) == "UK"
  expect london_loses_to("2027-01-01", :screening("Chicago")) is none
  expect london_loses_to("2027-01-01", :private) is none
}

test "an earlier festival spoils a later one, and not the reverse" {
  bristol = festival_in("Bristol", "2027-05-01", "2027-05-13", ["UK"])
  expect loss(bristol, london(["UK"])) == "UK"
  expect loss(london(["UK"]), bristol) is none
}

test "festivals that share a day spoil each other" {
  bristol = festival_in("Bristol", "2027-05-16", "2027-05-20", ["UK"])
  expect loss(bristol, london(["UK"])) == "UK" and loss(london(["UK"]), bristol) == "UK"
}

test "a festival's online programme counts too" {
  chicago = festival_in("Chicago", "2027-02-01", "2027-02-02")
  expect loss(chicago, london(["UK"])) is none
  expect loss(Festival { ..chicago, audiences: [:screening("Chicago"), :online] }, london(["UK"]))
    == "UK"
}

test "a festival doesn't spoil itself" { expect loss(london(["UK"]), london(["UK"])) is none }
