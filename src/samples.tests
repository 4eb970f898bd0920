// Values that several modules' tests share.

import time { Date }
import ./festivals { Category, Festival }
import ./films { Film, Maker, RunningTime, Status, Submission }
import ./places { Atlas, Place }

// Belfast is in two regions that overlap, and Bristol comes before the regions around it.
pub fn sample_places() -> List<Place> {
  [
    Place { name: "Bristol", within: ["England"] },
    Place { name: "Europe" },
    Place { name: "UK", within: ["Europe"] },
    Place { name: "England", within: ["UK"] },
    Place { name: "London", within: ["England"] },
    Place { name: "Ireland", within: ["Europe"] },
    Place { name: "Belfast", within: ["UK", "Ireland"] },
    Place { name: "Chicago" },
  ]
}

pub fn sample_atlas() -> Atlas { Atlas(sample_places()) }

pub fn day(text: Str) -> Date { Date.parse(text) else panic("a test's date is valid") }

// On 1 January 2027, Ada is 11 and Ben is 9.
pub fn sample_film() -> Film {
  Film {
    title: "Snail",
    running_time: RunningTime { seconds: 300 },
    makers: [
      Maker { name: "Ada", born: day("2015-06-15") },
      Maker { name: "Ben", born: day("2017-03-01") },
    ],
    adult_jobs: ["editing"],
    past_showings: [],
  }
}

// A festival that's named after its place, and has one category with no rules of its own.
pub fn festival_in(place: Str, first: Str, last: Str, premiere_in: [Text] = []) -> Festival {
  Festival {
    name: place,
    first_day: day(first),
    last_day: day(last),
    audiences: [:screening(place)],
    ages_on: day("2027-01-01"),
    premiere_in,
    categories: [Category { name: "Open" }],
  }
}

// It runs from 14 to 16 May 2027.
pub fn london(premiere_in: [Text] = []) -> Festival {
  festival_in("London", "2027-05-14", "2027-05-16", premiere_in)
}

pub fn entered(festival: Str, status: Status, category: Str = "Open") -> Submission {
  Submission { festival, category, status }
}

pub fn withdrawn(made: Submission, date: Str) -> Submission {
  Submission { ..made, withdrawn_on: day(date) }
}
