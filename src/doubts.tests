import ./festivals { Category, Festival }
import ./samples { day, festival_in, sample_atlas, sample_film }
import ./showings { Showing }

fn doubts_about(place: Str, area: Text) -> List<Doubt> {
  showing = Showing { name: "Gala", date: day("2026-12-01"), audience: :screening(place) }
  entries = festival_in("Chicago", "2027-05-14", "2027-05-16", [area]).entries()
  find_doubts(Film { ..sample_film(), past_showings: [showing] }, [], entries, sample_atlas())
}

test "a place that's partly in a premiere area is doubted" {
  expect doubts_about("England", "London")
    == [Doubt { showing: "Gala", place: "England", area: "London" }]
  expect doubts_about("Ireland", "UK") == [Doubt { showing: "Gala", place: "Ireland", area: "UK" }]
}

test "a place that's wholly inside or outside isn't" {
  expect doubts_about("England", each("England", "UK", "Ireland")).is_empty()
}

test "a festival's own place can be too vague" {
  entries = festival_in("UK", "2027-03-01", "2027-03-02").entries()
    + festival_in("London", "2027-05-14", "2027-05-16", ["London"]).entries()
  expect find_doubts(sample_film(), [], entries, sample_atlas())
    == [Doubt { showing: "UK", place: "UK", area: "London" }]
}

test "every showing, past or planned, is set against every festival's and category's areas" {
  date = day("2026-12-01")
  film = Film {
    ..sample_film(),
    past_showings: [
      Showing { name: "Preview", date, audience: :private },
      Showing { name: "Fair", date, audience: :screening("England") },
    ],
    planned_showings: [Showing { name: "Tour", date, audience: :screening("Ireland") }],
  }

  chicago = Festival {
    ..festival_in("Chicago", "2027-05-14", "2027-05-16", ["London"]),
    categories: [Category { name: "Open" }, Category { name: "New", premiere_in: ["Belfast"] }],
  }

  expect find_doubts(film, [], chicago.entries(), sample_atlas()) == [
    Doubt { showing: "Fair", place: "England", area: "London" },
    Doubt { showing: "Tour", place: "Ireland", area: "Belfast" },
  ]
}

test "a festival that has shown the film is asked about once, after the film's past showings" {
  fair = Showing { name: "Fair", date: day("2026-12-01"), audience: :screening("England") }
  film = Film {
    ..sample_film(),
    past_showings: [fair],
    planned_showings: [Showing { ..fair, name: "Tour" }],
  }

  over = festival_in("Europe", "2027-01-01", "2027-01-02")
  running = festival_in("UK", "2027-03-01", "2027-03-02")
  entries =
    running.entries() + festival_in("London", "2027-05-14", "2027-05-16", ["London"]).entries()
  expect find_doubts(film, [over, running], entries, sample_atlas()).map(doubt => doubt.showing)
    == ["Fair", "Europe", "UK", "Tour"]
}
