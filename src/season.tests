import ./festivals { Category }
import ./samples { day, festival_in, london, sample_atlas, sample_film }
import ./showings { Showing }

fn season_of(festivals: [Festival]) -> Season {
  Season(sample_atlas(), ["editing", "music"], festivals)
}

fn london_with(category: Category) -> Festival { Festival { ..london(), categories: [category] } }

test "every category of every festival gets a verdict" {
  season = season_of([
    Festival {
      ..london(),
      categories: [Category { name: "Infants", min_age: 5, max_age: 9 }, Category { name: "Open" }],
    },
    festival_in("Chicago", "2027-01-01", "2027-01-01"),
  ])
  verdicts = season.advise(sample_film()).verdicts
  expect verdicts.map(verdict => "{verdict.entry.festival.name} {verdict.entry.category.name}")
    == ["London Infants", "London Open", "Chicago Open"]
  expect verdicts.map(verdict => verdict.refusals) == [[:too_old("Ada", 11, 9)], [], []]
}

test "a misspelled place in a festival is refused" {
  festival = each(
    Festival { ..london(), premiere_in: ["UK", "Lundon"] },
    Festival { ..london(), audiences: [:online, :screening("Lundon")] },
    Festival { ..london(), audiences: [:online_in(["UK", "Lundon"])] },
    london_with(Category { name: "Open", premiere_in: ["Lundon"] }),
  )
  expect season_of([festival]) fails :unknown_place("London", "Lundon")
}

test "a misspelled job in a category is refused" {
  help: festivals.AdultHelp = each(:only(["edting"]), :anything_except(["music", "edting"]))
  expect season_of([
    london_with(Category { name: "Open", adults_may_do: help }),
  ]) fails :unknown_job("London", "edting")
}

test "a misspelled job or place in a film is refused" {
  season = season_of([london()])
  expect season.advise(Film { ..sample_film(), adult_jobs: ["Editing"] }) fails :unknown_job(
    "Snail",
    "Editing",
  )

  showing = Showing { name: "Gala", date: day("2026-12-01"), audience: :screening("Lundon") }
  film = each(
    Film { ..sample_film(), past_showings: [showing] },
    Film { ..sample_film(), planned_showings: [showing] },
  )
  expect season.advise(film) fails :unknown_place("Snail", "Lundon")
}

test "a misspelling is found in any festival, and in any of its categories" {
  var festivals = ["London", "Bristol", "Chicago"].map(place => Festival {
    ..festival_in(place, "2027-05-01", "2027-05-03"),
    categories: ["A", "B", "C"].map(name => Category { name }),
  })

  expect season_of(festivals) succeeds

  at = each(0..3)
  festivals[at].categories[each(0..3)].premiere_in = ["Lundon"]
  expect season_of(festivals) fails :unknown_place(owner, "Lundon") and owner == festivals[at].name
}

test "a misspelling is found in any of a film's showings" {
  showing = Showing { name: "Gala", date: day("2026-12-01"), audience: :screening("London") }
  var showings = List.filled(3, showing)
  showings[each(0..3)].audience = :screening("Lundon")
  film = each(
    Film { ..sample_film(), past_showings: showings },
    Film { ..sample_film(), planned_showings: showings },
  )
  expect season_of([london()]).advise(film) fails :unknown_place("Snail", "Lundon")
}

test "names can't be repeated" {
  expect season_of([london(), london()]) fails NameError.repeated("festival", "London")
  expect Season(sample_atlas(), ["music", "Music"], []) fails NameError.repeated("job", "Music")

  open = Category { name: "Open" }
  expect season_of([Festival { ..london(), categories: [open, open] }]) fails NameError.repeated(
    "category of London",
    "Open",
  )
}

test "a deadline needs today's date" {
  season = season_of([Festival { ..london(), deadline: day("2027-05-13") }])
  expect season.advise_on(sample_film(), none) fails :deadline_without_today("London")
  expect season.advise_on(sample_film(), day("2027-05-13")) succeeds
}
