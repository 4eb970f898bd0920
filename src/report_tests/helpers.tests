// What the tests of the report share. The other files in this folder each have one topic.

import ../club { Club }
import ../festivals { Category, Festival }
import ../films { Film, Maker, RunningTime }
import ../places { Place }
import ../report
import ../samples { day, festival_in, london, sample_film, sample_places }
import ../showings { Audience, Showing }

// What the command would print for a file with these festivals and films.
pub fn report_as_of(today: Str?, festivals: [Festival], films: [Film] = [sample_film()]) -> Text {
  places = sample_places() + [
    Place { name: "Leeds", within: ["England"] },
    Place { name: "Zagreb", within: ["Europe"] },
    Place { name: "Berlin", within: ["Europe"] },
  ]

  jobs: List<Text> = ["editing", "music"]
  report.for_club(Club { today: today.map(day), places, jobs, festivals, films })
}

// The lines below a heading, without the indent that they all have.
pub fn lines_under(heading: Str, report: Str) -> List<Text> {
  (_, some(rest)) = report.cut_text("\n{heading}:\n") else return []
  rest.cut_text("\n\n").0.lines().map(line => "{line.trim_prefix("  ")}")
}

pub fn showing(name: Str, date: Str, audience: Audience) -> Showing {
  Showing { name, date: day(date), audience }
}

pub fn london_with_two_categories() -> Festival {
  Festival { ..london(), categories: [Category { name: "Juniors" }, Category { name: "Open" }] }
}

// The rest make up a season like the one in examples/club.json, for tests of whole reports.

pub fn london_young_reels() -> Festival {
  Festival {
    ..london(["UK"]),
    name: "London Young Reels",
    deadline: day("2027-03-01"),
    categories: [
      Category { name: "Under 12s", max_age: 11, max_time: RunningTime { seconds: 300 } },
    ],
  }
}

pub fn leeds_clay_day() -> Festival {
  Festival {
    ..festival_in("Leeds", "2027-03-20", "2027-03-20"),
    name: "Leeds Clay Day",
    deadline: day("2027-02-15"),
    ages_on: day("2026-08-31"),
    categories: [Category { name: "Primary", max_age: 11 }],
  }
}

pub fn zagreb_junior() -> Festival {
  Festival {
    ..festival_in("Zagreb", "2027-09-08", "2027-09-12", ["Zagreb"]),
    name: "Zagreb Junior",
    deadline: day("2027-06-30"),
    audiences: [:screening("Zagreb"), :online_in(["Europe"])],
    ages_on: day("2027-09-01"),
    categories: [
      Category { name: "First Look", premiere_in: ["World"] },
      Category { name: "Panorama" },
    ],
  }
}

// It has no postings, and needs no premiere of its own.
pub fn zagreb_in_cinemas() -> Festival {
  Festival { ..zagreb_junior(), audiences: [:screening("Zagreb")], premiere_in: [] }
}

pub fn berlin_shorts() -> Festival {
  Festival {
    ..festival_in("Berlin", "2027-10-02", "2027-10-03"),
    name: "Berlin Shorts",
    categories: [Category { name: "New", premiere_in: ["Europe"] }, Category { name: "Open" }],
  }
}

pub fn snail() -> Film {
  Film {
    title: "The Snail Race",
    running_time: RunningTime { seconds: 270 },
    makers: [Maker { name: "Ada", born: day("2015-06-15") }],
    adult_jobs: [],
    past_showings: [],
  }
}

pub fn library_evening() -> Showing {
  showing("Library evening", "2027-04-10", :screening("Bristol"))
}
