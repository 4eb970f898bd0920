import ./samples { day, festival_in, sample_atlas }
import ./showings { Audience }

fn advice(date: Str, audience: Audience) -> Timing {
  entries = [
    festival_in("London", "2027-05-14", "2027-05-16", ["UK"]),
    festival_in("Chicago", "2027-05-01", "2027-10-31", ["Chicago"]),
    festival_in("Belfast", "2027-07-01", "2027-07-02", ["Ireland"]),
    festival_in("Bristol", "2027-12-01", "2027-12-02"),
  ].flat_map(festival => festival.entries())
  timing(Showing { name: "Gala", date: day(date), audience }, entries, sample_atlas())
}

fn waits_for(date: Str, audience: Audience) -> Text? {
  advice(date, audience).waits_for?.festival.name
}

test "a showing waits for the last to end of the festivals that it would spoil" {
  expect waits_for("2027-02-01", :screening("Bristol")) == "London"
  expect waits_for("2027-02-01", :screening("Belfast")) == "Belfast"
  expect waits_for("2027-02-01", :online) == "Chicago"
}

test "a harmless showing goes ahead" {
  expect waits_for("2027-02-01", :private) is none
  expect waits_for("2027-05-17", :screening("Bristol")) is none
  expect waits_for("2027-11-01", :online) is none
}

test "the wait ends on the day after the festival" {
  held = advice("2027-02-01", :screening("Bristol"))
  expect not held.allows(day("2027-05-16")) and held.allows(day("2027-05-17"))
}
