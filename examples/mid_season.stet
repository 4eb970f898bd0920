// Uses the library partway through a season, to ask what to do about the entries that were made.

import eligibility {
  Atlas, Category, Entry, Festival, Film, Maker, RunningTime, Season, Submission,
}
import time { Date }

fn date(text: Str) -> Date {
  Date.parse(text) else panic("this example's dates are valid")
}

fn online_festival(name: Str, deadline: Str, day: Str) -> Festival {
  Festival {
    name,
    deadline: date(deadline),
    first_day: date(day),
    last_day: date(day),
    audiences: [:online],
    ages_on: date(day),
    categories: [Category { name: "New", premiere_in: ["World"] }, Category { name: "Open" }],
  }
}

fn main() {
  season = Season(
    Atlas([]),
    [],
    [
      online_festival("Spring Reels", "2027-02-01", "2027-04-01"),
      online_festival("Summer Reels", "2027-02-15", "2027-07-01"),
      online_festival("Autumn Reels", "2027-08-01", "2027-10-01"),
    ],
  )

  film = Film {
    title: "The Snail Race",
    running_time: RunningTime { seconds: 270 },
    makers: [Maker { name: "Ada", born: date("2015-06-15") }],
    adult_jobs: [],
    past_showings: [],
    entries: [
      Submission { festival: "Spring Reels", category: "New", status: :selected },
      Submission {
        festival: "Summer Reels",
        category: "New",
        status: :submitted,
        withdrawn_on: date("2027-02-20"),
      },
      Submission { festival: "Autumn Reels", category: "New", status: :submitted },
    ],
  }

  advice = season.advise_on(film, date("2027-03-01"))
  for verdict in advice.verdicts {
    if verdict.barrier is some(:withdrawn(day)) { print("On {day}, withdrew", verdict.entry) }
  }

  actions = advice.actions
  for withdrawal in actions.withdraw { print("Withdraw", withdrawal.entry) }
  for kept in actions.keep { print("Keep", kept.entry) }
  for entry in actions.enter { print("Enter", entry) }
}

fn print(action: Str, entry: Entry) {
  Console.print("{action} {entry.category.name} at {entry.festival.name}")
}
