// Whole reports at several points in a season, as the teacher asked for them.

import ./festivals { Category, Festival }
import ./films { Film, RunningTime }
import ./record { ProgressError }
import ./report_tests/helpers { berlin_shorts, leeds_clay_day, library_evening, london_young_reels }
import ./report_tests/helpers { report_as_of, showing, snail, zagreb_in_cinemas, zagreb_junior }
import ./samples { day, entered, withdrawn }

test "an entry that's been made is kept, and a closed festival isn't offered to another film" {
  films = [
    Film {
      ..snail(),
      planned_showings: [library_evening()],
      entries: [entered("Leeds Clay Day", :submitted, "Primary")],
    },
    Film { ..snail(), title: "Moon Cheese", planned_showings: [library_evening()] },
  ]

  expect report_as_of("2027-03-01", [london_young_reels(), leeds_clay_day()], films) == """
    == The Snail Race (4:30) ==

    Categories:
      yes  London Young Reels / Under 12s
      yes  Leeds Clay Day / Primary

    Clashes:
      Library evening on 2027-04-10 would spoil
        London Young Reels / Under 12s, which needs the UK premiere and ends on 2027-05-16
      Leeds Clay Day on 2027-03-20 would spoil
        London Young Reels / Under 12s, which needs the UK premiere and ends on 2027-05-16

    Keep:
      2027-03-20  Leeds Clay Day / Primary (submitted)

    Leave out:
      London Young Reels / Under 12s, which Leeds Clay Day would spoil

    Planned showings:
      Library evening can go ahead on 2027-04-10

    == Moon Cheese (4:30) ==

    Categories:
      yes  London Young Reels / Under 12s
      no   Leeds Clay Day / Primary
             entries have closed

    Clashes:
      Library evening on 2027-04-10 would spoil
        London Young Reels / Under 12s, which needs the UK premiere and ends on 2027-05-16

    Enter:
      2027-05-14  London Young Reels / Under 12s (by 2027-03-01)

    Planned showings:
      Library evening should wait until after London Young Reels ends on 2027-05-16

    """
}

test "a rejection releases a showing, and a festival that's over isn't listed" {
  films = [
    Film {
      ..snail(),
      planned_showings: [library_evening()],
      entries: [
        entered("London Young Reels", :rejected, "Under 12s"),
        entered("Leeds Clay Day", :rejected, "Primary"),
      ],
    },
    Film {
      ..snail(),
      title: "Moon Cheese",
      planned_showings: [library_evening()],
      entries: [entered("London Young Reels", :selected, "Under 12s")],
    },
    Film { ..snail(), title: "Long Worm", running_time: RunningTime { seconds: 370 } },
  ]

  expect report_as_of("2027-04-20", [london_young_reels(), leeds_clay_day()], films) == """
    == The Snail Race (4:30) ==

    Bring up to date:
      Library evening was planned for 2027-04-10, and is taken not to have happened

    Categories:
      no   London Young Reels / Under 12s
             the festival turned it down

    Enter:
      nothing, since no category is open to this film

    Planned showings:
      Library evening can go ahead on 2027-04-20

    == Moon Cheese (4:30) ==

    Bring up to date:
      Library evening was planned for 2027-04-10, and is taken not to have happened

    Categories:
      yes  London Young Reels / Under 12s

    Clashes:
      Library evening on 2027-04-20 would spoil
        London Young Reels / Under 12s, which needs the UK premiere and ends on 2027-05-16

    Keep:
      2027-05-14  London Young Reels / Under 12s (selected)

    Planned showings:
      Library evening should wait until after London Young Reels ends on 2027-05-16

    == Long Worm (6:10) ==

    Categories:
      no   London Young Reels / Under 12s
             it's longer than 5:00
             entries have closed

    Enter:
      nothing, since no category is open to this film

    """
}

test "a selected entry comes before submitted ones, and another category replaces one" {
  film = Film {
    ..snail(),
    planned_showings: [showing("Video site", "2027-06-01", :online)],
    entries: [
      entered("Zagreb Junior", :submitted, "First Look"),
      entered("London Young Reels", :submitted, "Under 12s"),
      entered("Leeds Clay Day", :selected, "Primary"),
    ],
  }

  expect report_as_of(
    "2027-03-10",
    [london_young_reels(), leeds_clay_day(), zagreb_junior()],
    [film],
  ) == """
    == The Snail Race (4:30) ==

    Categories:
      yes  London Young Reels / Under 12s
      yes  Leeds Clay Day / Primary
      yes  Zagreb Junior / First Look
      yes  Zagreb Junior / Panorama

    Clashes:
      Video site on 2027-06-01 would spoil
        Zagreb Junior / First Look, which needs the Zagreb premiere and ends on 2027-09-12
        Zagreb Junior / Panorama, which needs the Zagreb premiere and ends on 2027-09-12
      London Young Reels on 2027-05-14 would spoil
        Zagreb Junior / First Look, which needs the World premiere and ends on 2027-09-12
      Leeds Clay Day on 2027-03-20 would spoil
        London Young Reels / Under 12s, which needs the UK premiere and ends on 2027-05-16
        Zagreb Junior / First Look, which needs the World premiere and ends on 2027-09-12

    Withdraw:
      London Young Reels / Under 12s, which Leeds Clay Day would spoil
      Zagreb Junior / First Look, which Leeds Clay Day would spoil

    Keep:
      2027-03-20  Leeds Clay Day / Primary (selected)

    Enter:
      2027-09-08  Zagreb Junior / Panorama (by 2027-06-30)

    Planned showings:
      Video site should wait until after Zagreb Junior ends on 2027-09-12

    """
}

test "festivals that are over have used up their premieres" {
  film = Film {
    ..snail(),
    past_showings: [showing("School fair", "2027-05-17", :screening("Bristol"))],
    entries: [
      entered("Leeds Clay Day", :submitted, "Primary"),
      entered("London Young Reels", :selected, "Under 12s"),
    ],
  }

  expect report_as_of(
    "2027-05-17",
    [london_young_reels(), leeds_clay_day(), zagreb_junior()],
    [film],
  ) == """
    == The Snail Race (4:30) ==

    Bring up to date:
      Leeds Clay Day has begun, and is taken to have shown the film

    Categories:
      no   Zagreb Junior / First Look
             School fair has used up the World premiere
             London Young Reels has used up the World premiere
             Leeds Clay Day has used up the World premiere
      yes  Zagreb Junior / Panorama

    Enter:
      2027-09-08  Zagreb Junior / Panorama (by 2027-06-30)

    """
}

test "a festival that's running spoils other entries, and its own is kept" {
  film = Film {
    ..snail(),
    planned_showings: [showing("Video site", "2027-09-08", :online)],
    entries: [
      entered("Berlin Shorts", :selected, "New"),
      entered("Zagreb Junior", :submitted, "First Look"),
    ],
  }

  expect report_as_of("2027-09-08", [berlin_shorts(), zagreb_junior()], [film]) == """
    == The Snail Race (4:30) ==

    Bring up to date:
      Zagreb Junior has begun, and is taken to have shown the film

    Categories:
      no   Berlin Shorts / New
             Zagreb Junior has used up the Europe premiere
      yes  Berlin Shorts / Open
      yes  Zagreb Junior / First Look
      no   Zagreb Junior / Panorama
             entries have closed

    Clashes:
      Video site on 2027-09-08 would spoil
        Zagreb Junior / First Look, which needs the Zagreb premiere and ends on 2027-09-12

    Withdraw:
      Berlin Shorts / New, which the film isn't eligible for

    Keep:
      2027-09-08  Zagreb Junior / First Look (submitted)

    Enter:
      2027-10-02  Berlin Shorts / Open

    Planned showings:
      Video site should wait until after Zagreb Junior ends on 2027-09-12

    """
}

test "an entry without today is refused" {
  film = Film { ..snail(), entries: [entered("Berlin Shorts", :submitted, "Open")] }

  expect report_as_of(none, [berlin_shorts()], [film]) fails ProgressError.entry_without_today(
    "The Snail Race"
  )
}

test "an entry in another festival's category is refused" {
  film = Film { ..snail(), entries: [entered("Zagreb Junior", :rejected, "Under 12s")] }

  expect report_as_of(
    "2027-03-01",
    [london_young_reels(), zagreb_junior()],
    [film],
  ) fails ProgressError.unknown_category("The Snail Race", "Zagreb Junior", "Under 12s")
}

test "a past showing after today is refused" {
  film = Film { ..snail(), past_showings: [showing("Spring fair", "2027-03-02", :private)] }

  expect report_as_of(
    "2027-03-01",
    [london_young_reels()],
    [film],
  ) fails ProgressError.not_yet_past("The Snail Race", "Spring fair", _)
}

test "a festival that the film was withdrawn from spoils nothing" {
  film = Film {
    ..snail(),
    planned_showings: [library_evening()],
    entries: [
      entered("London Young Reels", :submitted, "Under 12s"),
      withdrawn(entered("Leeds Clay Day", :submitted, "Primary"), "2027-02-20"),
    ],
  }

  expect report_as_of("2027-03-25", [london_young_reels(), leeds_clay_day()], [film]) == """
    == The Snail Race (4:30) ==

    Categories:
      yes  London Young Reels / Under 12s

    Clashes:
      Library evening on 2027-04-10 would spoil
        London Young Reels / Under 12s, which needs the UK premiere and ends on 2027-05-16

    Keep:
      2027-05-14  London Young Reels / Under 12s (submitted)

    Planned showings:
      Library evening should wait until after London Young Reels ends on 2027-05-16

    """
}

test "an entry that's withdrawn today holds back no showing and no other festival" {
  film = Film {
    ..snail(),
    planned_showings: [library_evening()],
    entries: [withdrawn(entered("London Young Reels", :selected, "Under 12s"), "2027-02-10")],
  }

  expect report_as_of("2027-02-10", [london_young_reels(), leeds_clay_day()], [film]) == """
    == The Snail Race (4:30) ==

    Categories:
      no   London Young Reels / Under 12s
             it was withdrawn on 2027-02-10
      yes  Leeds Clay Day / Primary

    Enter:
      2027-03-20  Leeds Clay Day / Primary (by 2027-02-15)

    Planned showings:
      Library evening can go ahead on 2027-04-10

    """
}

test "another category is recommended in place of one that was withdrawn from" {
  film = Film {
    ..snail(),
    entries: [
      withdrawn(entered("Zagreb Junior", :submitted, "First Look"), "2027-03-28"),
      entered("London Young Reels", :selected, "Under 12s"),
    ],
  }

  expect report_as_of("2027-04-01", [london_young_reels(), zagreb_in_cinemas()], [film]) == """
    == The Snail Race (4:30) ==

    Categories:
      yes  London Young Reels / Under 12s
      no   Zagreb Junior / First Look
             it was withdrawn on 2027-03-28
      yes  Zagreb Junior / Panorama

    Keep:
      2027-05-14  London Young Reels / Under 12s (selected)

    Enter:
      2027-09-08  Zagreb Junior / Panorama (by 2027-06-30)

    """
}

test "a withdrawal comes after the other reasons, and affects only its own film" {
  films = [
    Film {
      ..snail(),
      title: "Moon Cheese",
      running_time: RunningTime { seconds: 370 },
      entries: [withdrawn(entered("London Young Reels", :submitted, "Under 12s"), "2027-03-10")],
    },
    Film {
      ..snail(),
      entries: [
        entered("London Young Reels", :selected, "Under 12s"),
        withdrawn(entered("Zagreb Junior", :submitted, "First Look"), "2027-05-15"),
      ],
    },
  ]

  expect report_as_of("2027-05-15", [london_young_reels(), zagreb_in_cinemas()], films) == """
    == Moon Cheese (6:10) ==

    Categories:
      no   London Young Reels / Under 12s
             it's longer than 5:00
             it was withdrawn on 2027-03-10
      yes  Zagreb Junior / First Look
      yes  Zagreb Junior / Panorama

    Enter:
      2027-09-08  Zagreb Junior / First Look (by 2027-06-30)

    == The Snail Race (4:30) ==

    Categories:
      yes  London Young Reels / Under 12s
      no   Zagreb Junior / First Look
             London Young Reels has used up the World premiere
             it was withdrawn on 2027-05-15
      yes  Zagreb Junior / Panorama

    Keep:
      2027-05-14  London Young Reels / Under 12s (selected)

    Enter:
      2027-09-08  Zagreb Junior / Panorama (by 2027-06-30)

    """
}

test "a withdrawal takes the place of closed entries, in its own category" {
  film = Film {
    ..snail(),
    entries: [withdrawn(entered("Zagreb Junior", :selected, "Panorama"), "2027-07-05")],
  }

  expect report_as_of("2027-07-10", [zagreb_in_cinemas()], [film]) == """
    == The Snail Race (4:30) ==

    Categories:
      no   Zagreb Junior / First Look
             entries have closed
      no   Zagreb Junior / Panorama
             it was withdrawn on 2027-07-05

    Enter:
      nothing, since no category is open to this film

    """
}

test "a withdrawal after today is refused" {
  made = entered("London Young Reels", :submitted, "Under 12s")
  film = Film { ..snail(), entries: [withdrawn(made, "2027-02-11")] }

  expect report_as_of(
    "2027-02-10",
    [london_young_reels()],
    [film],
  ) fails ProgressError.not_yet_withdrawn("The Snail Race", "London Young Reels", date)
    and date == day("2027-02-11")
}

test "a festival that was withdrawn from too late is still said to have shown the film" {
  film = Film {
    ..snail(),
    entries: [
      entered("London Young Reels", :selected, "Under 12s"),
      withdrawn(entered("Leeds Clay Day", :submitted, "Primary"), "2027-03-25"),
    ],
  }

  expect report_as_of("2027-04-01", [london_young_reels(), leeds_clay_day()], [film]) == """
    == The Snail Race (4:30) ==

    Bring up to date:
      Leeds Clay Day has begun, and is taken to have shown the film

    Categories:
      no   London Young Reels / Under 12s
             Leeds Clay Day has used up the UK premiere

    Withdraw:
      London Young Reels / Under 12s, which the film isn't eligible for

    Enter:
      nothing, since no category is open to this film

    """
}

test "a selected entry that's withdrawn on the first day was shown, and needs no confirming" {
  film = Film {
    ..snail(),
    entries: [
      entered("London Young Reels", :selected, "Under 12s"),
      withdrawn(entered("Leeds Clay Day", :selected, "Primary"), "2027-03-20"),
    ],
  }

  expect report_as_of("2027-03-20", [london_young_reels(), leeds_clay_day()], [film]) == """
    == The Snail Race (4:30) ==

    Categories:
      no   London Young Reels / Under 12s
             Leeds Clay Day has used up the UK premiere
      no   Leeds Clay Day / Primary
             it was withdrawn on 2027-03-20

    Withdraw:
      London Young Reels / Under 12s, which the film isn't eligible for

    Enter:
      nothing, since no category is open to this film

    """
}

// The film is too long for it.
fn leeds_for_shorter_films() -> Festival {
  Festival {
    ..leeds_clay_day(),
    categories: [Category { name: "Primary", max_time: RunningTime { seconds: 240 } }],
  }
}

test "a standing entry that the film isn't eligible for still clashes" {
  film = Film {
    ..snail(),
    entries: [
      entered("London Young Reels", :selected, "Under 12s"),
      entered("Leeds Clay Day", :selected, "Primary"),
    ],
  }

  expect report_as_of("2027-03-01", [london_young_reels(), leeds_for_shorter_films()], [film])
    == """
      == The Snail Race (4:30) ==

      Categories:
        yes  London Young Reels / Under 12s
        no   Leeds Clay Day / Primary
               it's longer than 4:00

      Clashes:
        Leeds Clay Day on 2027-03-20 would spoil
          London Young Reels / Under 12s, which needs the UK premiere and ends on 2027-05-16

      Withdraw:
        Leeds Clay Day / Primary, which the film isn't eligible for

      Keep:
        2027-05-14  London Young Reels / Under 12s (selected)

      """
}

test "a standing entry that the film isn't eligible for is still asked about, in the file's order" {
  festivals = [leeds_for_shorter_films(), berlin_shorts(), london_young_reels()].map(
    festival => Festival { ..festival, audiences: [:screening("Europe")] }
  )

  film = Film { ..snail(), entries: [entered("Leeds Clay Day", :submitted, "Primary")] }

  expect report_as_of("2027-03-01", festivals, [film]).lines()[2..7] == [
    "Give a more exact place:",
    "  Leeds Clay Day is somewhere in Europe, and is taken to be outside UK",
    "  Berlin Shorts is somewhere in Europe, and is taken to be outside UK",
    "  London Young Reels is somewhere in Europe, and is taken to be outside UK",
    "",
  ]
}

fn shown_by_london_in(place: Str) -> Film {
  Film {
    ..snail(),
    past_showings: [showing("London Young Reels", "2027-05-14", :screening(place))],
    entries: [entered("London Young Reels", :selected, "Under 12s")],
  }
}

test "a festival's own screening doesn't count against it, or twice against another" {
  festivals = [london_young_reels(), Festival { ..zagreb_junior(), deadline: none }]

  expect report_as_of("2027-05-15", festivals, [shown_by_london_in("London")]) == """
    == The Snail Race (4:30) ==

    Categories:
      yes  London Young Reels / Under 12s
      no   Zagreb Junior / First Look
             London Young Reels has used up the World premiere
      yes  Zagreb Junior / Panorama

    Keep:
      2027-05-14  London Young Reels / Under 12s (selected)

    Enter:
      2027-09-08  Zagreb Junior / Panorama

    """
}

test "a screening with a festival's name, but not one of its audiences, counts against it" {
  expect report_as_of("2027-05-15", [london_young_reels()], [shown_by_london_in("Bristol")]) == """
    == The Snail Race (4:30) ==

    Categories:
      no   London Young Reels / Under 12s
             London Young Reels has used up the UK premiere

    Withdraw:
      London Young Reels / Under 12s, which the film isn't eligible for

    Enter:
      nothing, since no category is open to this film

    """
}

test "a festival's own screening is still refused if it's after today" {
  var film = shown_by_london_in("London")
  film.past_showings[0].date = day("2027-05-16")

  expect report_as_of(
    "2027-05-15",
    [london_young_reels()],
    [film],
  ) fails ProgressError.not_yet_past("The Snail Race", "London Young Reels", _)
}

test "a new entry is kept beside a withdrawn one at the same festival" {
  film = Film {
    ..snail(),
    entries: [
      withdrawn(entered("Zagreb Junior", :submitted, "First Look"), "2027-03-28"),
      entered("Zagreb Junior", :submitted, "Panorama"),
    ],
  }

  expect report_as_of("2027-04-01", [zagreb_in_cinemas()], [film]) == """
    == The Snail Race (4:30) ==

    Categories:
      no   Zagreb Junior / First Look
             it was withdrawn on 2027-03-28
      yes  Zagreb Junior / Panorama

    Keep:
      2027-09-08  Zagreb Junior / Panorama (submitted)

    """
}

test "two withdrawals at one festival are both remembered, each with its date" {
  film = Film {
    ..snail(),
    entries: [
      withdrawn(entered("Zagreb Junior", :submitted, "Panorama"), "2027-02-01"),
      withdrawn(entered("Zagreb Junior", :submitted, "First Look"), "2027-02-10"),
    ],
  }

  festivals = [Festival { ..london_young_reels(), deadline: none }, zagreb_junior()]
  expect report_as_of("2027-02-10", festivals, [film]) == """
    == The Snail Race (4:30) ==

    Categories:
      yes  London Young Reels / Under 12s
      no   Zagreb Junior / First Look
             it was withdrawn on 2027-02-10
      no   Zagreb Junior / Panorama
             it was withdrawn on 2027-02-01

    Enter:
      2027-05-14  London Young Reels / Under 12s

    """
}

test "two entries that aren't withdrawn, or two in one category, are refused" {
  panorama = entered("Zagreb Junior", :submitted, "Panorama")
  (one, other) = each(
    (panorama, entered("Zagreb Junior", :rejected, "First Look")),
    (withdrawn(panorama, "2027-02-01"), panorama),
  )
  film = Film { ..snail(), entries: [one, other] }

  expect report_as_of("2027-02-10", [zagreb_junior()], [film]) fails ProgressError.second_entry(
    "The Snail Race",
    "Zagreb Junior",
  )
}
