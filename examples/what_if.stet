// Uses the library directly, to ask when a film can be posted online. It's imported by name, so
// this sees only what another project would.

import eligibility { Atlas, Category, Festival, Film, Maker, Place, RunningTime, Season, Showing }
import time { Date }

fn date(text: Str) -> Date {
  Date.parse(text) else panic("this example's dates are valid")
}

fn main() {
  atlas = Atlas([Place { name: "UK" }, Place { name: "London", within: ["UK"] }])
  festival = Festival {
    name: "London Young Reels",
    first_day: date("2027-05-14"),
    last_day: date("2027-05-16"),
    audiences: [:screening("London")],
    ages_on: date("2027-01-01"),
    premiere_in: ["UK"],
    categories: [Category { name: "Under 12s", max_age: 11 }],
  }

  film = Film {
    title: "The Snail Race",
    running_time: RunningTime { seconds: 270 },
    makers: [Maker { name: "Ada", born: date("2015-06-15") }],
    adult_jobs: ["editing"],
    past_showings: [],
    planned_showings: [Showing { name: "Posting", date: date("2027-04-01"), audience: :online }],
  }

  advice = Season(atlas, ["editing"], [festival]).advise(film)
  for entry in advice.recommendation.entries {
    Console.print("Enter {entry.category.name} at {entry.festival.name}")
  }

  for timing in advice.timings {
    if timing.waits_for is some(entry) {
      Console.print("{timing.showing.name} waits until after {entry.festival.last_day}")
    }
  }
}
