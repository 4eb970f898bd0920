// What the report says once the teacher has withdrawn an entry. shown_at_a_festival.tests has the
// withdrawals that come too late.

import ../festivals { Category, Festival }
import ../films { Film, RunningTime }
import ../samples { day, entered, festival_in, sample_film, withdrawn }
import ./helpers {
  leeds_clay_day, library_evening, lines_under, london_young_reels, report_as_of, snail,
  zagreb_in_cinemas, zagreb_junior,
}

test "a withdrawal is its category's last reason, and the others are judged as with no entry" {
  london = Festival {
    ..festival_in("London", "2027-05-14", "2027-05-16"),
    deadline: day("2027-03-01"),
    categories: [Category { name: "Unaided", adults_may_do: :only([]) }, Category { name: "Open" }],
  }

  made = entered("London", each(:submitted, :selected), "Unaided")
  film = Film { ..sample_film(), entries: [withdrawn(made, "2027-02-10")] }
  unaided: List<Text> = [
    "no   London / Unaided",
    "       an adult did the editing",
    "       it was withdrawn on 2027-02-10",
  ]

  open = report_as_of("2027-03-01", [london], [film])
  expect lines_under("Categories", open) == unaided + ["yes  London / Open"]
  expect lines_under("Withdraw", open) == []
  expect lines_under("Enter", open) == ["2027-05-14  London / Open (by 2027-03-01)"]

  closed = report_as_of(each("2027-03-02", "2027-05-16"), [london], [film])
  expect lines_under("Categories", closed)
    == unaided + ["no   London / Open", "       entries have closed"]
  expect lines_under("Withdraw", closed) == [] and lines_under("Bring up to date", closed) == []
  expect report_as_of("2027-05-17", [london], [film]) == report_as_of("2027-05-17", [london])
}

test "a withdrawal comes after the other reasons, and affects only its own film" {
  films = [
    Film {
      ..snail(),
      title: "Moon Cheese",
      running_time: RunningTime { seconds: 370 },
      entries: [withdrawn(entered("London Young Reels", :submitted, "Under 12s"), "2027-03-10")],
    },
    Film {
      ..snail(),
      entries: [
        entered("London Young Reels", :selected, "Under 12s"),
        withdrawn(entered("Zagreb Junior", :submitted, "First Look"), "2027-05-15"),
      ],
    },
  ]

  expect report_as_of("2027-05-15", [london_young_reels(), zagreb_in_cinemas()], films) == """
    == Moon Cheese (6:10) ==

    Categories:
      no   London Young Reels / Under 12s
             it's longer than 5:00
             it was withdrawn on 2027-03-10
      yes  Zagreb Junior / First Look
      yes  Zagreb Junior / Panorama

    Enter:
      2027-09-08  Zagreb Junior / First Look (by 2027-06-30)

    == The Snail Race (4:30) ==

    Categories:
      yes  London Young Reels / Under 12s
      no   Zagreb Junior / First Look
             London Young Reels has used up the World premiere
             it was withdrawn on 2027-05-15
      yes  Zagreb Junior / Panorama

    Keep:
      2027-05-14  London Young Reels / Under 12s (selected)

    Enter:
      2027-09-08  Zagreb Junior / Panorama (by 2027-06-30)

    """
}

test "a withdrawal takes the place of closed entries, in its own category" {
  film = Film {
    ..snail(),
    entries: [withdrawn(entered("Zagreb Junior", :selected, "Panorama"), "2027-07-05")],
  }

  expect report_as_of("2027-07-10", [zagreb_in_cinemas()], [film]) == """
    == The Snail Race (4:30) ==

    Categories:
      no   Zagreb Junior / First Look
             entries have closed
      no   Zagreb Junior / Panorama
             it was withdrawn on 2027-07-05

    Enter:
      nothing, since no category is open to this film

    """
}

test "a festival that the film was withdrawn from spoils nothing" {
  film = Film {
    ..snail(),
    planned_showings: [library_evening()],
    entries: [
      entered("London Young Reels", :submitted, "Under 12s"),
      withdrawn(entered("Leeds Clay Day", :submitted, "Primary"), "2027-02-20"),
    ],
  }

  expect report_as_of("2027-03-25", [london_young_reels(), leeds_clay_day()], [film]) == """
    == The Snail Race (4:30) ==

    Categories:
      yes  London Young Reels / Under 12s

    Clashes:
      Library evening on 2027-04-10 would spoil
        London Young Reels / Under 12s, which needs the UK premiere and ends on 2027-05-16

    Keep:
      2027-05-14  London Young Reels / Under 12s (submitted)

    Planned showings:
      Library evening should wait until after London Young Reels ends on 2027-05-16

    """
}

test "an entry that's withdrawn today holds back no showing and no other festival" {
  film = Film {
    ..snail(),
    planned_showings: [library_evening()],
    entries: [withdrawn(entered("London Young Reels", :selected, "Under 12s"), "2027-02-10")],
  }

  expect report_as_of("2027-02-10", [london_young_reels(), leeds_clay_day()], [film]) == """
    == The Snail Race (4:30) ==

    Categories:
      no   London Young Reels / Under 12s
             it was withdrawn on 2027-02-10
      yes  Leeds Clay Day / Primary

    Enter:
      2027-03-20  Leeds Clay Day / Primary (by 2027-02-15)

    Planned showings:
      Library evening can go ahead on 2027-04-10

    """
}

test "another category is recommended in place of one that was withdrawn from" {
  film = Film {
    ..snail(),
    entries: [
      withdrawn(entered("Zagreb Junior", :submitted, "First Look"), "2027-03-28"),
      entered("London Young Reels", :selected, "Under 12s"),
    ],
  }

  expect report_as_of("2027-04-01", [london_young_reels(), zagreb_in_cinemas()], [film]) == """
    == The Snail Race (4:30) ==

    Categories:
      yes  London Young Reels / Under 12s
      no   Zagreb Junior / First Look
             it was withdrawn on 2027-03-28
      yes  Zagreb Junior / Panorama

    Keep:
      2027-05-14  London Young Reels / Under 12s (selected)

    Enter:
      2027-09-08  Zagreb Junior / Panorama (by 2027-06-30)

    """
}

test "a new entry is kept beside a withdrawn one at the same festival" {
  film = Film {
    ..snail(),
    entries: [
      withdrawn(entered("Zagreb Junior", :submitted, "First Look"), "2027-03-28"),
      entered("Zagreb Junior", :submitted, "Panorama"),
    ],
  }

  expect report_as_of("2027-04-01", [zagreb_in_cinemas()], [film]) == """
    == The Snail Race (4:30) ==

    Categories:
      no   Zagreb Junior / First Look
             it was withdrawn on 2027-03-28
      yes  Zagreb Junior / Panorama

    Keep:
      2027-09-08  Zagreb Junior / Panorama (submitted)

    """
}

test "two withdrawals at one festival are both remembered, each with its date" {
  film = Film {
    ..snail(),
    entries: [
      withdrawn(entered("Zagreb Junior", :submitted, "Panorama"), "2027-02-01"),
      withdrawn(entered("Zagreb Junior", :submitted, "First Look"), "2027-02-10"),
    ],
  }

  festivals = [Festival { ..london_young_reels(), deadline: none }, zagreb_junior()]
  expect report_as_of("2027-02-10", festivals, [film]) == """
    == The Snail Race (4:30) ==

    Categories:
      yes  London Young Reels / Under 12s
      no   Zagreb Junior / First Look
             it was withdrawn on 2027-02-10
      no   Zagreb Junior / Panorama
             it was withdrawn on 2027-02-01

    Enter:
      2027-05-14  London Young Reels / Under 12s

    """
}
