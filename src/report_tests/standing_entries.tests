// What the report says to keep or withdraw, of the entries that are standing.

import ../festivals { Category, Festival }
import ../films { Film, RunningTime }
import ../samples { day, entered, festival_in, sample_film }
import ./helpers {
  berlin_shorts, leeds_clay_day, library_evening, lines_under, london_young_reels, report_as_of,
  showing, snail, zagreb_junior,
}

// The film is too long for it.
fn leeds_for_shorter_films() -> Festival {
  Festival {
    ..leeds_clay_day(),
    categories: [Category { name: "Primary", max_time: RunningTime { seconds: 240 } }],
  }
}

test "a standing entry is kept over a favourite, and showings wait for it after entries close" {
  bristol = festival_in("Bristol", "2027-03-01", "2027-03-04")
  london = Festival {
    ..festival_in("London", "2027-05-14", "2027-05-16", ["UK"]),
    deadline: day("2027-01-31"),
    categories: [Category { name: "Juniors" }, Category { name: "Open" }],
  }

  film = Film {
    ..sample_film(),
    planned_showings: [showing("Gala", "2027-02-01", :online)],
    entries: [entered("London", :submitted)],
  }

  report = report_as_of("2027-02-01", [bristol, london], [film])
  expect lines_under("Categories", report) == [
    "yes  Bristol / Open",
    "no   London / Juniors",
    "       entries have closed",
    "yes  London / Open",
  ]
  expect lines_under("Keep", report) == ["2027-05-14  London / Open (submitted)"]
  expect not report.contains("Enter:")
  expect lines_under("Leave out", report) == ["Bristol / Open, which would spoil London / Open"]
  expect lines_under("Planned showings", report)
    == ["Gala should wait until after London ends on 2027-05-16"]
}

test "kept entries are listed by first day, and then by the festivals' order and not their status" {
  festivals = [
    festival_in("Chicago", "2028-01-10", "2028-01-12"),
    festival_in("London", "2027-05-14", "2027-05-16"),
    festival_in("Bristol", "2027-05-14", "2027-05-14"),
  ]

  entries = [
    entered("Bristol", :selected),
    entered("Chicago", :selected),
    entered("London", :submitted),
  ]
  expect lines_under("Keep", report_as_of("2027-02-01", festivals, [
    Film { ..sample_film(), entries },
  ]))
    == [
      "2027-05-14  London / Open (submitted)",
      "2027-05-14  Bristol / Open (selected)",
      "2028-01-10  Chicago / Open (selected)",
    ]
}

test "each kind of withdrawal is worded, in the festivals' order, and isn't repeated as left out" {
  festivals = [
    Festival {
      ..festival_in("Chicago", "2027-09-01", "2027-09-02"),
      categories: [Category { name: "New", premiere_in: ["World"] }, Category { name: "Open" }],
    },
    Festival {
      ..festival_in("Belfast", "2027-07-01", "2027-07-02"),
      categories: [Category { name: "Teens", min_age: 13 }],
    },
    festival_in("Bristol", "2027-03-01", "2027-03-04"),
    festival_in("London", "2027-05-14", "2027-05-16", ["UK"]),
  ]

  entries = [
    entered("London", :selected),
    entered("Bristol", :submitted),
    entered("Belfast", :selected, "Teens"),
    entered("Chicago", :submitted, "New"),
  ]

  report = report_as_of("2027-02-01", festivals, [Film { ..sample_film(), entries }])
  expect lines_under("Withdraw", report) == [
    "Chicago / New, which London would spoil",
    "Belfast / Teens, which the film isn't eligible for",
    "Bristol / Open, which would spoil London / Open",
  ]

  expect lines_under("Keep", report) == ["2027-05-14  London / Open (selected)"]
  expect lines_under("Enter", report) == ["2027-09-01  Chicago / Open"]
  expect lines_under("Leave out", report) == []
}

test "an entry that's been made is kept, and a closed festival isn't offered to another film" {
  films = [
    Film {
      ..snail(),
      planned_showings: [library_evening()],
      entries: [entered("Leeds Clay Day", :submitted, "Primary")],
    },
    Film { ..snail(), title: "Moon Cheese", planned_showings: [library_evening()] },
  ]

  expect report_as_of("2027-03-01", [london_young_reels(), leeds_clay_day()], films) == """
    == The Snail Race (4:30) ==

    Categories:
      yes  London Young Reels / Under 12s
      yes  Leeds Clay Day / Primary

    Clashes:
      Library evening on 2027-04-10 would spoil
        London Young Reels / Under 12s, which needs the UK premiere and ends on 2027-05-16
      Leeds Clay Day on 2027-03-20 would spoil
        London Young Reels / Under 12s, which needs the UK premiere and ends on 2027-05-16

    Keep:
      2027-03-20  Leeds Clay Day / Primary (submitted)

    Leave out:
      London Young Reels / Under 12s, which Leeds Clay Day would spoil

    Planned showings:
      Library evening can go ahead on 2027-04-10

    == Moon Cheese (4:30) ==

    Categories:
      yes  London Young Reels / Under 12s
      no   Leeds Clay Day / Primary
             entries have closed

    Clashes:
      Library evening on 2027-04-10 would spoil
        London Young Reels / Under 12s, which needs the UK premiere and ends on 2027-05-16

    Enter:
      2027-05-14  London Young Reels / Under 12s (by 2027-03-01)

    Planned showings:
      Library evening should wait until after London Young Reels ends on 2027-05-16

    """
}

test "a selected entry comes before submitted ones, and another category replaces one" {
  film = Film {
    ..snail(),
    planned_showings: [showing("Video site", "2027-06-01", :online)],
    entries: [
      entered("Zagreb Junior", :submitted, "First Look"),
      entered("London Young Reels", :submitted, "Under 12s"),
      entered("Leeds Clay Day", :selected, "Primary"),
    ],
  }

  expect report_as_of(
    "2027-03-10",
    [london_young_reels(), leeds_clay_day(), zagreb_junior()],
    [film],
  ) == """
    == The Snail Race (4:30) ==

    Categories:
      yes  London Young Reels / Under 12s
      yes  Leeds Clay Day / Primary
      yes  Zagreb Junior / First Look
      yes  Zagreb Junior / Panorama

    Clashes:
      Video site on 2027-06-01 would spoil
        Zagreb Junior / First Look, which needs the Zagreb premiere and ends on 2027-09-12
        Zagreb Junior / Panorama, which needs the Zagreb premiere and ends on 2027-09-12
      London Young Reels on 2027-05-14 would spoil
        Zagreb Junior / First Look, which needs the World premiere and ends on 2027-09-12
      Leeds Clay Day on 2027-03-20 would spoil
        London Young Reels / Under 12s, which needs the UK premiere and ends on 2027-05-16
        Zagreb Junior / First Look, which needs the World premiere and ends on 2027-09-12

    Withdraw:
      London Young Reels / Under 12s, which Leeds Clay Day would spoil
      Zagreb Junior / First Look, which Leeds Clay Day would spoil

    Keep:
      2027-03-20  Leeds Clay Day / Primary (selected)

    Enter:
      2027-09-08  Zagreb Junior / Panorama (by 2027-06-30)

    Planned showings:
      Video site should wait until after Zagreb Junior ends on 2027-09-12

    """
}

test "a standing entry that the film isn't eligible for still clashes" {
  film = Film {
    ..snail(),
    entries: [
      entered("London Young Reels", :selected, "Under 12s"),
      entered("Leeds Clay Day", :selected, "Primary"),
    ],
  }

  expect report_as_of("2027-03-01", [london_young_reels(), leeds_for_shorter_films()], [film])
    == """
      == The Snail Race (4:30) ==

      Categories:
        yes  London Young Reels / Under 12s
        no   Leeds Clay Day / Primary
               it's longer than 4:00

      Clashes:
        Leeds Clay Day on 2027-03-20 would spoil
          London Young Reels / Under 12s, which needs the UK premiere and ends on 2027-05-16

      Withdraw:
        Leeds Clay Day / Primary, which the film isn't eligible for

      Keep:
        2027-05-14  London Young Reels / Under 12s (selected)

      """
}

test "a standing entry that the film isn't eligible for is still asked about, in the file's order" {
  festivals = [leeds_for_shorter_films(), berlin_shorts(), london_young_reels()].map(
    festival => Festival { ..festival, audiences: [:screening("Europe")] }
  )

  film = Film { ..snail(), entries: [entered("Leeds Clay Day", :submitted, "Primary")] }

  expect report_as_of("2027-03-01", festivals, [film]).lines()[2..7] == [
    "Give a more exact place:",
    "  Leeds Clay Day is somewhere in Europe, and is taken to be outside UK",
    "  Berlin Shorts is somewhere in Europe, and is taken to be outside UK",
    "  London Young Reels is somewhere in Europe, and is taken to be outside UK",
    "",
  ]
}
