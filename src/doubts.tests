import ./festivals { Category, Festival }
import ./samples { day, festival_in, sample_atlas, sample_film }
import ./showings { Showing }

// The film is eligible for every category of the festivals that are in play.
fn doubts_with(film: Film, in_play: [Festival], shown_by: [Festival] = []) -> List<Doubt> {
  entries = in_play.flat_map(festival => festival.entries())
  find_doubts(film, shown_by, in_play, entries, sample_atlas())
}

fn doubts_about(place: Str, area: Text) -> List<Doubt> {
  showing = Showing { name: "Gala", date: day("2026-12-01"), audience: :screening(place) }
  chicago = festival_in("Chicago", "2027-05-14", "2027-05-16", [area])
  doubts_with(Film { ..sample_film(), past_showings: [showing] }, [chicago])
}

test "a place that's partly in a premiere area is doubted" {
  expect doubts_about("England", "London")
    == [Doubt { showing: "Gala", place: "England", area: "London" }]
  expect doubts_about("Ireland", "UK") == [Doubt { showing: "Gala", place: "Ireland", area: "UK" }]
}

test "a place that's wholly inside or outside isn't" {
  expect doubts_about("England", each("England", "UK", "Ireland")).is_empty()
}

test "a festival's own place can be too vague" {
  festivals = [
    festival_in("UK", "2027-03-01", "2027-03-02"),
    festival_in("London", "2027-05-14", "2027-05-16", ["London"]),
  ]
  expect doubts_with(sample_film(), festivals)
    == [Doubt { showing: "UK", place: "UK", area: "London" }]
}

test "every showing, past or planned, is set against every festival's and category's areas" {
  date = day("2026-12-01")
  film = Film {
    ..sample_film(),
    past_showings: [
      Showing { name: "Preview", date, audience: :private },
      Showing { name: "Fair", date, audience: :screening("England") },
    ],
    planned_showings: [Showing { name: "Tour", date, audience: :screening("Ireland") }],
  }

  chicago = Festival {
    ..festival_in("Chicago", "2027-05-14", "2027-05-16", ["London"]),
    categories: [Category { name: "Open" }, Category { name: "New", premiere_in: ["Belfast"] }],
  }

  expect doubts_with(film, [chicago]) == [
    Doubt { showing: "Fair", place: "England", area: "London" },
    Doubt { showing: "Tour", place: "Ireland", area: "Belfast" },
  ]
}

test "a festival that has shown the film is asked about once, after the film's past showings" {
  fair = Showing { name: "Fair", date: day("2026-12-01"), audience: :screening("England") }
  film = Film {
    ..sample_film(),
    past_showings: [fair],
    planned_showings: [Showing { ..fair, name: "Tour" }],
  }

  over = festival_in("Europe", "2027-01-01", "2027-01-02")
  running = festival_in("UK", "2027-03-01", "2027-03-02")
  london = festival_in("London", "2027-05-14", "2027-05-16", ["London"])
  expect doubts_with(film, [running, london], shown_by: [over, running]).map(doubt => doubt.showing)
    == ["Fair", "Europe", "UK", "Tour"]
}
