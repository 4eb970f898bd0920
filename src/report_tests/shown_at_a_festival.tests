// When a festival is taken to have shown the film, and what that costs it elsewhere.

import ../festivals { Category, Festival }
import ../films { Film, Status }
import ../samples { day, entered, festival_in, sample_film, withdrawn }
import ./helpers {
  berlin_shorts, leeds_clay_day, lines_under, london_with_two_categories, london_young_reels,
  report_as_of, showing, snail, zagreb_junior,
}

test "a festival has shown a standing entry from its first day on, even one that isn't eligible" {
  festivals = [
    Festival {
      ..festival_in("Bristol", "2027-03-01", "2027-03-04"),
      categories: [Category { name: "Teens", min_age: 13 }],
    },
    festival_in("London", "2027-05-14", "2027-05-16", ["UK"]),
  ]

  film = Film { ..sample_film(), entries: [entered("Bristol", :submitted, "Teens")] }
  expect lines_under("Enter", report_as_of("2027-02-28", festivals, [film]))
    == ["2027-05-14  London / Open"]

  today = each("2027-03-01", "2027-03-04", "2027-03-05")
  report = report_as_of(today, festivals, [film])
  expect lines_under("Bring up to date", report)
    == ["Bristol has begun, and is taken to have shown the film"]
  expect report.contains("no   London / Open\n         Bristol has used up the UK premiere\n")
  expect lines_under("Withdraw", report).is_empty() == (today == "2027-03-05")

  rejected = Film { ..film, entries: [entered("Bristol", :rejected, "Teens")] }
  expect lines_under("Enter", report_as_of(today, festivals, [rejected]))
    == ["2027-05-14  London / Open"]
}

test "a festival that's running spoils other entries, and its own is kept" {
  film = Film {
    ..snail(),
    planned_showings: [showing("Video site", "2027-09-08", :online)],
    entries: [
      entered("Berlin Shorts", :selected, "New"),
      entered("Zagreb Junior", :submitted, "First Look"),
    ],
  }

  expect report_as_of("2027-09-08", [berlin_shorts(), zagreb_junior()], [film]) == """
    == The Snail Race (4:30) ==

    Bring up to date:
      Zagreb Junior has begun, and is taken to have shown the film

    Categories:
      no   Berlin Shorts / New
             Zagreb Junior has used up the Europe premiere
      yes  Berlin Shorts / Open
      yes  Zagreb Junior / First Look
      no   Zagreb Junior / Panorama
             entries have closed

    Clashes:
      Video site on 2027-09-08 would spoil
        Zagreb Junior / First Look, which needs the Zagreb premiere and ends on 2027-09-12

    Withdraw:
      Berlin Shorts / New, which the film isn't eligible for

    Keep:
      2027-09-08  Zagreb Junior / First Look (submitted)

    Enter:
      2027-10-02  Berlin Shorts / Open

    Planned showings:
      Video site should wait until after Zagreb Junior ends on 2027-09-12

    """
}

test "festivals that are over have used up their premieres" {
  film = Film {
    ..snail(),
    past_showings: [showing("School fair", "2027-05-17", :screening("Bristol"))],
    entries: [
      entered("Leeds Clay Day", :submitted, "Primary"),
      entered("London Young Reels", :selected, "Under 12s"),
    ],
  }

  expect report_as_of(
    "2027-05-17",
    [london_young_reels(), leeds_clay_day(), zagreb_junior()],
    [film],
  ) == """
    == The Snail Race (4:30) ==

    Bring up to date:
      Leeds Clay Day has begun, and is taken to have shown the film

    Categories:
      no   Zagreb Junior / First Look
             School fair has used up the World premiere
             London Young Reels has used up the World premiere
             Leeds Clay Day has used up the World premiere
      yes  Zagreb Junior / Panorama

    Enter:
      2027-09-08  Zagreb Junior / Panorama (by 2027-06-30)

    """
}

test "several entries get a festival blamed once, and warned of unless one that stood is selected" {
  festivals = [
    london_with_two_categories(),
    festival_in("Bristol", "2027-09-01", "2027-09-02", ["UK"]),
  ]
  (status, date, other_status, warnings) = each(
    (Status.submitted, "2027-05-14", Status.submitted, 1),
    (Status.submitted, "2027-05-14", Status.rejected, 1),
    (Status.selected, "2027-05-13", Status.submitted, 1),
    (Status.selected, "2027-05-14", Status.submitted, 0),
    (Status.submitted, "2027-05-14", Status.selected, 0),
  )
  entries = [withdrawn(entered("London", status, "Juniors"), date), entered("London", other_status)]
  report = report_as_of("2027-05-15", festivals, [Film { ..sample_film(), entries }])
  expect report.count("London has used up the UK premiere") == 1
  expect report.count("London has begun, and is taken to have shown the film") == warnings
}

test "a withdrawal saves the premieres only if it comes before the festival's first day" {
  festivals = [
    festival_in("Bristol", "2027-03-01", "2027-03-04"),
    festival_in("London", "2027-05-14", "2027-05-16", ["UK"]),
  ]

  made = entered("Bristol", each(:submitted, :selected))
  early = Film { ..sample_film(), entries: [withdrawn(made, "2027-02-28")] }
  expect lines_under("Enter", report_as_of(each("2027-02-28", "2027-03-01"), festivals, [early]))
    == ["2027-05-14  London / Open"]
  expect report_as_of("2027-03-05", festivals, [early]) == report_as_of("2027-03-05", festivals)

  date = each("2027-03-01", "2027-03-04", "2027-03-05")
  report = report_as_of(date, festivals, [Film { ..early, entries: [withdrawn(made, date)] }])
  expect report.contains("no   London / Open\n         Bristol has used up the UK premiere\n")
  expect lines_under("Enter", report) == ["nothing, since no category is open to this film"]
  expect lines_under("Withdraw", report) == []
  expect lines_under("Bring up to date", report)
    == if made.status is :selected {
      []
    } else {
      ["Bristol has begun, and is taken to have shown the film"]
    }
}

test "a festival that was withdrawn from too late is still said to have shown the film" {
  film = Film {
    ..snail(),
    entries: [
      entered("London Young Reels", :selected, "Under 12s"),
      withdrawn(entered("Leeds Clay Day", :submitted, "Primary"), "2027-03-25"),
    ],
  }

  expect report_as_of("2027-04-01", [london_young_reels(), leeds_clay_day()], [film]) == """
    == The Snail Race (4:30) ==

    Bring up to date:
      Leeds Clay Day has begun, and is taken to have shown the film

    Categories:
      no   London Young Reels / Under 12s
             Leeds Clay Day has used up the UK premiere

    Withdraw:
      London Young Reels / Under 12s, which the film isn't eligible for

    Enter:
      nothing, since no category is open to this film

    """
}

test "a selected entry that's withdrawn on the first day was shown, and needs no confirming" {
  film = Film {
    ..snail(),
    entries: [
      entered("London Young Reels", :selected, "Under 12s"),
      withdrawn(entered("Leeds Clay Day", :selected, "Primary"), "2027-03-20"),
    ],
  }

  expect report_as_of("2027-03-20", [london_young_reels(), leeds_clay_day()], [film]) == """
    == The Snail Race (4:30) ==

    Categories:
      no   London Young Reels / Under 12s
             Leeds Clay Day has used up the UK premiere
      no   Leeds Clay Day / Primary
             it was withdrawn on 2027-03-20

    Withdraw:
      London Young Reels / Under 12s, which the film isn't eligible for

    Enter:
      nothing, since no category is open to this film

    """
}

test "last year's festival, under a name of its own, counts against next year's" {
  festivals = [
    Festival { ..london_young_reels(), deadline: none },
    Festival { ..leeds_clay_day(), name: "Leeds Clay Day 2027", deadline: none },
    Festival {
      ..festival_in("Leeds", "2028-03-20", "2028-03-20"),
      name: "Leeds Clay Day 2028",
      deadline: day("2028-02-15"),
      ages_on: day("2027-08-31"),
      categories: [Category { name: "New", premiere_in: ["Leeds"] }, Category { name: "Primary" }],
    },
  ]

  film = Film { ..snail(), entries: [entered("Leeds Clay Day 2027", :selected, "Primary")] }

  expect report_as_of("2027-04-01", festivals, [film]) == """
    == The Snail Race (4:30) ==

    Categories:
      no   London Young Reels / Under 12s
             Leeds Clay Day 2027 has used up the UK premiere
      no   Leeds Clay Day 2028 / New
             Leeds Clay Day 2027 has used up the Leeds premiere
      yes  Leeds Clay Day 2028 / Primary

    Enter:
      2028-03-20  Leeds Clay Day 2028 / Primary (by 2028-02-15)

    """
}

test "two clashing festivals that begin together are both withdrawn from, once they've begun" {
  festivals =
    ["London", "Leeds"].map(place => festival_in(place, "2027-05-14", "2027-05-16", ["UK"]))
  film = Film { ..snail(), entries: [entered("London", :selected), entered("Leeds", :selected)] }

  expect lines_under("Withdraw", report_as_of("2027-05-13", festivals, [film]))
    == ["Leeds / Open, which would spoil London / Open"]
  expect lines_under("Withdraw", report_as_of("2027-05-14", festivals, [film])) == [
    "London / Open, which the film isn't eligible for",
    "Leeds / Open, which the film isn't eligible for",
  ]
}
