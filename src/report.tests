// The wording and the order of the report's lines. report_tests/ has the rest, by topic.

import ./festivals { Category, Festival }
import ./films { Maker, RunningTime }
import ./report_tests/helpers { lines_under, showing }
import ./samples { day, festival_in, sample_atlas, sample_film }

fn report_on(festivals: [Festival], film: Film = sample_film()) -> Text {
  for_film(film, Season(sample_atlas(), ["editing", "music"], festivals).advise(film))
}

// No two numbers or dates here are alike, so none can be printed in another's place.
test "each reason for a refusal is worded with its own names and numbers" {
  film = Film {
    ..sample_film(),
    makers: sample_film().makers + [Maker { name: "Cleo", born: day("2027-02-01") }],
    adult_jobs: ["editing", "music"],
    past_showings: [showing("Fair", "2026-12-05", :screening("Bristol"))],
  }

  london = Festival {
    ..festival_in("London", "2027-05-14", "2027-05-16"),
    categories: [
      Category { name: "Long", min_time: RunningTime { seconds: 605 } },
      Category { name: "Short", max_time: RunningTime { seconds: 90 } },
      Category { name: "Tens", min_age: 10, max_age: 10 },
      Category { name: "Teens", min_age: 13, age_of: :oldest_maker },
      Category { name: "Unaided", adults_may_do: :only([]) },
      Category { name: "New", premiere_in: ["Ireland", "UK"] },
      Category { name: "Open" },
    ],
  }

  expect lines_under("Categories", report_on([london], film)) == [
    "no   London / Long",
    "       it's shorter than 10:05",
    "no   London / Short",
    "       it's longer than 1:30",
    "no   London / Tens",
    "       Ada is 11 on 2027-01-01, and the maximum age is 10",
    "       Ben is 9 on 2027-01-01, and the minimum age is 10",
    "       Cleo was born after 2027-01-01",
    "no   London / Teens",
    "       Cleo was born after 2027-01-01",
    "       the oldest maker has to be at least 13 on 2027-01-01",
    "no   London / Unaided",
    "       an adult did the editing",
    "       an adult did the music",
    "no   London / New",
    "       Fair has used up the UK premiere",
    "yes  London / Open",
  ]
}

test "entries are listed by first day, and those on one day by preference" {
  report = report_on([
    festival_in("Chicago", "2028-01-10", "2028-01-12"),
    festival_in("London", "2027-05-14", "2027-05-16"),
    festival_in("Belfast", "2027-03-01", "2027-12-31"),
    festival_in("Bristol", "2027-05-14", "2027-05-14"),
  ])
  expect lines_under("Enter", report) == [
    "2027-03-01  Belfast / Open",
    "2027-05-14  London / Open",
    "2027-05-14  Bristol / Open",
    "2028-01-10  Chicago / Open",
  ]
}

test "a film that can't be entered anywhere is told so, and its showings go ahead" {
  film = Film {
    ..sample_film(),
    past_showings: [showing("Posting", "2026-12-05", :online)],
    planned_showings: [showing("Gala", "2027-02-01", :screening("London"))],
  }

  expect report_on([festival_in("London", "2027-05-14", "2027-05-16", ["UK"])], film).lines() == [
    "== Snail (5:00) ==",
    "",
    "Categories:",
    "  no   London / Open",
    "         Posting has used up the UK premiere",
    "",
    "Enter:",
    "  nothing, since no category is open to this film",
    "",
    "Planned showings:",
    "  Gala can go ahead on 2027-02-01",
  ]
}

test "a clash gives the day that its cause begins and the day that the entry ends" {
  london = festival_in("London", "2027-05-14", "2027-05-16", ["UK"])
  bristol = festival_in("Bristol", "2027-03-01", "2027-03-04")
  film = Film { ..sample_film(), planned_showings: [showing("Gala", "2027-02-01", :online)] }
  clashes: List<Text> = [
    "Gala on 2027-02-01 would spoil",
    "  London / Open, which needs the UK premiere and ends on 2027-05-16",
    "Bristol on 2027-03-01 would spoil",
    "  London / Open, which needs the UK premiere and ends on 2027-05-16",
  ]

  london_first = report_on([london, bristol], film)
  expect lines_under("Clashes", london_first) == clashes
  expect lines_under("Leave out", london_first)
    == ["Bristol / Open, which would spoil London / Open"]
  expect lines_under("Planned showings", london_first)
    == ["Gala should wait until after London ends on 2027-05-16"]

  // The showing needn't wait for an entry that's been left out.
  bristol_first = report_on([bristol, london], film)
  expect lines_under("Clashes", bristol_first) == clashes
  expect lines_under("Leave out", bristol_first) == ["London / Open, which Bristol would spoil"]
  expect lines_under("Planned showings", bristol_first) == ["Gala can go ahead on 2027-02-01"]
}

test "every doubt is given, ahead of the advice that depends on it" {
  film = Film {
    ..sample_film(),
    past_showings: [showing("Fair", "2026-12-05", :screening("England"))],
    planned_showings: [showing("Tour", "2027-02-01", :screening("UK"))],
  }

  report = report_on([festival_in("London", "2027-05-14", "2027-05-16", ["London"])], film)
  expect report.lines()[2..7] == [
    "Give a more exact place:",
    "  Fair is somewhere in England, and is taken to be outside London",
    "  Tour is somewhere in UK, and is taken to be outside London",
    "",
    "Categories:",
  ]
}
