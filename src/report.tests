import ./festivals { Category, Festival }
import ./films { Maker, RunningTime, Status }
import ./report_tests/helpers { lines_under, report_as_of, showing }
import ./samples { day, entered, festival_in, sample_atlas, sample_film, withdrawn }
import ./showings { Audience }

fn report_on(festivals: [Festival], film: Film = sample_film()) -> Text {
  for_film(film, Season(sample_atlas(), ["editing", "music"], festivals).advise(film))
}

// No two numbers or dates here are alike, so none can be printed in another's place.
test "each reason for a refusal is worded with its own names and numbers" {
  film = Film {
    ..sample_film(),
    makers: sample_film().makers + [Maker { name: "Cleo", born: day("2027-02-01") }],
    adult_jobs: ["editing", "music"],
    past_showings: [showing("Fair", "2026-12-05", :screening("Bristol"))],
  }

  london = Festival {
    ..festival_in("London", "2027-05-14", "2027-05-16"),
    categories: [
      Category { name: "Long", min_time: RunningTime { seconds: 605 } },
      Category { name: "Short", max_time: RunningTime { seconds: 90 } },
      Category { name: "Tens", min_age: 10, max_age: 10 },
      Category { name: "Teens", min_age: 13, age_of: :oldest_maker },
      Category { name: "Unaided", adults_may_do: :only([]) },
      Category { name: "New", premiere_in: ["Ireland", "UK"] },
      Category { name: "Open" },
    ],
  }

  expect lines_under("Categories", report_on([london], film)) == [
    "no   London / Long",
    "       it's shorter than 10:05",
    "no   London / Short",
    "       it's longer than 1:30",
    "no   London / Tens",
    "       Ada is 11 on 2027-01-01, and the maximum age is 10",
    "       Ben is 9 on 2027-01-01, and the minimum age is 10",
    "       Cleo was born after 2027-01-01",
    "no   London / Teens",
    "       Cleo was born after 2027-01-01",
    "       the oldest maker has to be at least 13 on 2027-01-01",
    "no   London / Unaided",
    "       an adult did the editing",
    "       an adult did the music",
    "no   London / New",
    "       Fair has used up the UK premiere",
    "yes  London / Open",
  ]
}

test "entries are listed by first day, and those on one day by preference" {
  report = report_on([
    festival_in("Chicago", "2028-01-10", "2028-01-12"),
    festival_in("London", "2027-05-14", "2027-05-16"),
    festival_in("Belfast", "2027-03-01", "2027-12-31"),
    festival_in("Bristol", "2027-05-14", "2027-05-14"),
  ])
  expect lines_under("Enter", report) == [
    "2027-03-01  Belfast / Open",
    "2027-05-14  London / Open",
    "2027-05-14  Bristol / Open",
    "2028-01-10  Chicago / Open",
  ]
}

test "a film that can't be entered anywhere is told so, and its showings go ahead" {
  film = Film {
    ..sample_film(),
    past_showings: [showing("Posting", "2026-12-05", :online)],
    planned_showings: [showing("Gala", "2027-02-01", :screening("London"))],
  }

  expect report_on([festival_in("London", "2027-05-14", "2027-05-16", ["UK"])], film).lines() == [
    "== Snail (5:00) ==",
    "",
    "Categories:",
    "  no   London / Open",
    "         Posting has used up the UK premiere",
    "",
    "Enter:",
    "  nothing, since no category is open to this film",
    "",
    "Planned showings:",
    "  Gala can go ahead on 2027-02-01",
  ]
}

test "a clash gives the day that its cause begins and the day that the entry ends" {
  london = festival_in("London", "2027-05-14", "2027-05-16", ["UK"])
  bristol = festival_in("Bristol", "2027-03-01", "2027-03-04")
  film = Film { ..sample_film(), planned_showings: [showing("Gala", "2027-02-01", :online)] }
  clashes: List<Text> = [
    "Gala on 2027-02-01 would spoil",
    "  London / Open, which needs the UK premiere and ends on 2027-05-16",
    "Bristol on 2027-03-01 would spoil",
    "  London / Open, which needs the UK premiere and ends on 2027-05-16",
  ]

  london_first = report_on([london, bristol], film)
  expect lines_under("Clashes", london_first) == clashes
  expect lines_under("Leave out", london_first)
    == ["Bristol / Open, which would spoil London / Open"]
  expect lines_under("Planned showings", london_first)
    == ["Gala should wait until after London ends on 2027-05-16"]

  // The showing needn't wait for an entry that's been left out.
  bristol_first = report_on([bristol, london], film)
  expect lines_under("Clashes", bristol_first) == clashes
  expect lines_under("Leave out", bristol_first) == ["London / Open, which Bristol would spoil"]
  expect lines_under("Planned showings", bristol_first) == ["Gala can go ahead on 2027-02-01"]
}

test "every doubt is given, ahead of the advice that depends on it" {
  film = Film {
    ..sample_film(),
    past_showings: [showing("Fair", "2026-12-05", :screening("England"))],
    planned_showings: [showing("Tour", "2027-02-01", :screening("UK"))],
  }

  report = report_on([festival_in("London", "2027-05-14", "2027-05-16", ["London"])], film)
  expect report.lines()[2..7] == [
    "Give a more exact place:",
    "  Fair is somewhere in England, and is taken to be outside London",
    "  Tour is somewhere in UK, and is taken to be outside London",
    "",
    "Categories:",
  ]
}

test "a festival is open through its deadline, closed through its last day, and then not listed" {
  london = Festival {
    ..festival_in("London", "2027-05-14", "2027-05-16"),
    deadline: day("2027-03-01"),
  }

  expect lines_under("Enter", report_as_of("2027-03-01", [london]))
    == ["2027-05-14  London / Open (by 2027-03-01)"]

  closed = report_as_of(each("2027-03-02", "2027-05-16"), [london])
  expect lines_under("Categories", closed) == ["no   London / Open", "       entries have closed"]
  expect lines_under("Enter", closed) == ["nothing, since no category is open to this film"]
  expect report_as_of("2027-05-17", [london]).lines()
    == ["== Snail (5:00) ==", "", "Enter:", "  nothing, since no category is open to this film"]
}

test "a festival with no deadline closes as it begins, and then pushes no other out" {
  festivals = [
    festival_in("Bristol", "2027-03-01", "2027-03-04"),
    festival_in("London", "2027-05-14", "2027-05-16", ["UK"]),
  ]

  expect lines_under("Enter", report_as_of("2027-02-28", festivals))
    == ["2027-03-01  Bristol / Open"]

  begun = report_as_of("2027-03-01", festivals)
  expect lines_under("Enter", begun) == ["2027-05-14  London / Open"]
  expect lines_under("Clashes", begun) == []
}

test "a showing whose day has gone by is planned for today, and that's said first" {
  film = Film {
    ..sample_film(),
    planned_showings: [
      showing("Tour", "2027-02-01", :screening("England")),
      showing("Posting", "2027-02-09", :online),
      showing("Link", "2027-02-10", :private),
    ],
  }

  london = festival_in("London", "2027-05-14", "2027-05-16", ["London"])
  report = report_as_of("2027-02-10", [london], [film])
  expect report.lines()[2..7] == [
    "Bring up to date:",
    "  Tour was planned for 2027-02-01, and is taken not to have happened",
    "  Posting was planned for 2027-02-09, and is taken not to have happened",
    "",
    "Give a more exact place:",
  ]

  expect lines_under("Clashes", report)[0] == "Posting on 2027-02-10 would spoil"
  expect lines_under("Planned showings", report) == [
    "Tour can go ahead on 2027-02-10",
    "Posting should wait until after London ends on 2027-05-16",
    "Link can go ahead on 2027-02-10",
  ]
}

test "a festival that rejected the film is a no in every category, closed or not" {
  london = Festival {
    ..festival_in("London", "2027-05-14", "2027-05-16"),
    categories: [Category { name: "Unaided", adults_may_do: :only([]) }, Category { name: "Open" }],
  }

  film = Film { ..sample_film(), entries: [entered("London", :rejected, "Unaided")] }
  report = report_as_of(each("2027-02-01", "2027-05-14"), [london], [film])
  expect lines_under("Categories", report) == [
    "no   London / Unaided",
    "       an adult did the editing",
    "       the festival turned it down",
    "no   London / Open",
    "       the festival turned it down",
  ]
}

test "a standing entry is kept over a favourite, and showings wait for it after entries close" {
  bristol = festival_in("Bristol", "2027-03-01", "2027-03-04")
  london = Festival {
    ..festival_in("London", "2027-05-14", "2027-05-16", ["UK"]),
    deadline: day("2027-01-31"),
    categories: [Category { name: "Juniors" }, Category { name: "Open" }],
  }

  film = Film {
    ..sample_film(),
    planned_showings: [showing("Gala", "2027-02-01", :online)],
    entries: [entered("London", :submitted)],
  }

  report = report_as_of("2027-02-01", [bristol, london], [film])
  expect lines_under("Categories", report) == [
    "yes  Bristol / Open",
    "no   London / Juniors",
    "       entries have closed",
    "yes  London / Open",
  ]
  expect lines_under("Keep", report) == ["2027-05-14  London / Open (submitted)"]
  expect not report.contains("Enter:")
  expect lines_under("Leave out", report) == ["Bristol / Open, which would spoil London / Open"]
  expect lines_under("Planned showings", report)
    == ["Gala should wait until after London ends on 2027-05-16"]
}

test "kept entries are listed by first day, and then by the festivals' order and not their status" {
  festivals = [
    festival_in("Chicago", "2028-01-10", "2028-01-12"),
    festival_in("London", "2027-05-14", "2027-05-16"),
    festival_in("Bristol", "2027-05-14", "2027-05-14"),
  ]

  entries = [
    entered("Bristol", :selected),
    entered("Chicago", :selected),
    entered("London", :submitted),
  ]
  expect lines_under("Keep", report_as_of("2027-02-01", festivals, [
    Film { ..sample_film(), entries },
  ]))
    == [
      "2027-05-14  London / Open (submitted)",
      "2027-05-14  Bristol / Open (selected)",
      "2028-01-10  Chicago / Open (selected)",
    ]
}

test "each kind of withdrawal is worded, in the festivals' order, and isn't repeated as left out" {
  festivals = [
    Festival {
      ..festival_in("Chicago", "2027-09-01", "2027-09-02"),
      categories: [Category { name: "New", premiere_in: ["World"] }, Category { name: "Open" }],
    },
    Festival {
      ..festival_in("Belfast", "2027-07-01", "2027-07-02"),
      categories: [Category { name: "Teens", min_age: 13 }],
    },
    festival_in("Bristol", "2027-03-01", "2027-03-04"),
    festival_in("London", "2027-05-14", "2027-05-16", ["UK"]),
  ]

  entries = [
    entered("London", :selected),
    entered("Bristol", :submitted),
    entered("Belfast", :selected, "Teens"),
    entered("Chicago", :submitted, "New"),
  ]

  report = report_as_of("2027-02-01", festivals, [Film { ..sample_film(), entries }])
  expect lines_under("Withdraw", report) == [
    "Chicago / New, which London would spoil",
    "Belfast / Teens, which the film isn't eligible for",
    "Bristol / Open, which would spoil London / Open",
  ]

  expect lines_under("Keep", report) == ["2027-05-14  London / Open (selected)"]
  expect lines_under("Enter", report) == ["2027-09-01  Chicago / Open"]
  expect lines_under("Leave out", report) == []
}

test "a festival has shown a standing entry from its first day on, even one that isn't eligible" {
  festivals = [
    Festival {
      ..festival_in("Bristol", "2027-03-01", "2027-03-04"),
      categories: [Category { name: "Teens", min_age: 13 }],
    },
    festival_in("London", "2027-05-14", "2027-05-16", ["UK"]),
  ]

  film = Film { ..sample_film(), entries: [entered("Bristol", :submitted, "Teens")] }
  expect lines_under("Enter", report_as_of("2027-02-28", festivals, [film]))
    == ["2027-05-14  London / Open"]

  today = each("2027-03-01", "2027-03-04", "2027-03-05")
  report = report_as_of(today, festivals, [film])
  expect lines_under("Bring up to date", report)
    == ["Bristol has begun, and is taken to have shown the film"]
  expect report.contains("no   London / Open\n         Bristol has used up the UK premiere\n")
  expect lines_under("Withdraw", report).is_empty() == (today == "2027-03-05")

  rejected = Film { ..film, entries: [entered("Bristol", :rejected, "Teens")] }
  expect lines_under("Enter", report_as_of(today, festivals, [rejected]))
    == ["2027-05-14  London / Open"]
}

test "a withdrawal is its category's last reason, and the others are judged as with no entry" {
  london = Festival {
    ..festival_in("London", "2027-05-14", "2027-05-16"),
    deadline: day("2027-03-01"),
    categories: [Category { name: "Unaided", adults_may_do: :only([]) }, Category { name: "Open" }],
  }

  made = entered("London", each(:submitted, :selected), "Unaided")
  film = Film { ..sample_film(), entries: [withdrawn(made, "2027-02-10")] }
  unaided: List<Text> = [
    "no   London / Unaided",
    "       an adult did the editing",
    "       it was withdrawn on 2027-02-10",
  ]

  open = report_as_of("2027-03-01", [london], [film])
  expect lines_under("Categories", open) == unaided + ["yes  London / Open"]
  expect lines_under("Withdraw", open) == []
  expect lines_under("Enter", open) == ["2027-05-14  London / Open (by 2027-03-01)"]

  closed = report_as_of(each("2027-03-02", "2027-05-16"), [london], [film])
  expect lines_under("Categories", closed)
    == unaided + ["no   London / Open", "       entries have closed"]
  expect lines_under("Withdraw", closed) == [] and lines_under("Bring up to date", closed) == []
  expect report_as_of("2027-05-17", [london], [film]) == report_as_of("2027-05-17", [london])
}

test "a withdrawal saves the premieres only if it comes before the festival's first day" {
  festivals = [
    festival_in("Bristol", "2027-03-01", "2027-03-04"),
    festival_in("London", "2027-05-14", "2027-05-16", ["UK"]),
  ]

  made = entered("Bristol", each(:submitted, :selected))
  early = Film { ..sample_film(), entries: [withdrawn(made, "2027-02-28")] }
  expect lines_under("Enter", report_as_of(each("2027-02-28", "2027-03-01"), festivals, [early]))
    == ["2027-05-14  London / Open"]
  expect report_as_of("2027-03-05", festivals, [early]) == report_as_of("2027-03-05", festivals)

  date = each("2027-03-01", "2027-03-04", "2027-03-05")
  report = report_as_of(date, festivals, [Film { ..early, entries: [withdrawn(made, date)] }])
  expect report.contains("no   London / Open\n         Bristol has used up the UK premiere\n")
  expect lines_under("Enter", report) == ["nothing, since no category is open to this film"]
  expect lines_under("Withdraw", report) == []
  expect lines_under("Bring up to date", report)
    == if made.status is :selected {
      []
    } else {
      ["Bristol has begun, and is taken to have shown the film"]
    }
}

test "a past showing is a festival's own only with its name, an audience as written, and its days" {
  london = Festival {
    ..festival_in("London", "2027-05-14", "2027-05-16"),
    audiences: [:screening("London"), :online_in(["UK", "Ireland"])],
  }

  festivals = [london, festival_in("Chicago", "2027-09-01", "2027-09-02", ["World"])]
  (name, is_its_name) = each(("London", true), ("london", false), ("Chicago", false))
  (date, is_its_day) =
    each(("2027-05-13", false), ("2027-05-14", true), ("2027-05-16", true), ("2027-05-17", false))
  (audience, is_its_audience) = each(
    (Audience.screening("London"), true),
    (Audience.online_in(["UK", "Ireland"]), true),
    (Audience.online_in(["Ireland", "UK"]), false),
    (Audience.screening("England"), false),
  )

  (made, has_shown) = each(
    (entered("London", :submitted), true),
    (withdrawn(entered("London", :selected), "2027-05-14"), true),
    (withdrawn(entered("London", :selected), "2027-05-13"), false),
    (entered("London", :rejected), false),
  )

  unlisted = Film { ..sample_film(), entries: [made] }
  listed = Film { ..unlisted, past_showings: [showing(name, date, audience)] }
  report = report_as_of("2027-05-17", festivals, [listed])
  expect report.contains("{name} has used up the World premiere")
  expect (report == report_as_of("2027-05-17", festivals, [unlisted]))
    == (is_its_name and is_its_day and is_its_audience and has_shown)
}

fn london_with_two_categories() -> Festival {
  Festival {
    ..festival_in("London", "2027-05-14", "2027-05-16"),
    categories: [Category { name: "Juniors" }, Category { name: "Open" }],
  }
}

test "a rejection is the reason in every category, even one that was withdrawn from" {
  entries = [
    withdrawn(entered("London", :submitted, "Juniors"), "2027-02-01"),
    entered("London", :rejected),
  ]
  report =
    report_as_of("2027-03-01", [london_with_two_categories()], [Film { ..sample_film(), entries }])
  expect lines_under("Categories", report) == [
    "no   London / Juniors",
    "       the festival turned it down",
    "no   London / Open",
    "       the festival turned it down",
  ]
}

test "several entries get a festival blamed once, and warned of unless one that stood is selected" {
  festivals = [
    london_with_two_categories(),
    festival_in("Bristol", "2027-09-01", "2027-09-02", ["UK"]),
  ]
  (status, date, other_status, warnings) = each(
    (Status.submitted, "2027-05-14", Status.submitted, 1),
    (Status.submitted, "2027-05-14", Status.rejected, 1),
    (Status.selected, "2027-05-13", Status.submitted, 1),
    (Status.selected, "2027-05-14", Status.submitted, 0),
    (Status.submitted, "2027-05-14", Status.selected, 0),
  )
  entries = [withdrawn(entered("London", status, "Juniors"), date), entered("London", other_status)]
  report = report_as_of("2027-05-15", festivals, [Film { ..sample_film(), entries }])
  expect report.count("London has used up the UK premiere") == 1
  expect report.count("London has begun, and is taken to have shown the film") == warnings
}
