// What the report says once a festival has rejected the film.

import ../festivals { Category, Festival }
import ../films { Film, RunningTime }
import ../samples { entered, festival_in, sample_film, withdrawn }
import ./helpers {
  leeds_clay_day, library_evening, lines_under, london_with_two_categories, london_young_reels,
  report_as_of, snail,
}

test "a festival that rejected the film is a no in every category, closed or not" {
  london = Festival {
    ..festival_in("London", "2027-05-14", "2027-05-16"),
    categories: [Category { name: "Unaided", adults_may_do: :only([]) }, Category { name: "Open" }],
  }

  film = Film { ..sample_film(), entries: [entered("London", :rejected, "Unaided")] }
  report = report_as_of(each("2027-02-01", "2027-05-14"), [london], [film])
  expect lines_under("Categories", report) == [
    "no   London / Unaided",
    "       an adult did the editing",
    "       the festival turned it down",
    "no   London / Open",
    "       the festival turned it down",
  ]
}

test "a rejection is the reason in every category, even one that was withdrawn from" {
  entries = [
    withdrawn(entered("London", :submitted, "Juniors"), "2027-02-01"),
    entered("London", :rejected),
  ]
  report =
    report_as_of("2027-03-01", [london_with_two_categories()], [Film { ..sample_film(), entries }])
  expect lines_under("Categories", report) == [
    "no   London / Juniors",
    "       the festival turned it down",
    "no   London / Open",
    "       the festival turned it down",
  ]
}

test "a rejection releases a showing, and a festival that's over isn't listed" {
  films = [
    Film {
      ..snail(),
      planned_showings: [library_evening()],
      entries: [
        entered("London Young Reels", :rejected, "Under 12s"),
        entered("Leeds Clay Day", :rejected, "Primary"),
      ],
    },
    Film {
      ..snail(),
      title: "Moon Cheese",
      planned_showings: [library_evening()],
      entries: [entered("London Young Reels", :selected, "Under 12s")],
    },
    Film { ..snail(), title: "Long Worm", running_time: RunningTime { seconds: 370 } },
  ]

  expect report_as_of("2027-04-20", [london_young_reels(), leeds_clay_day()], films) == """
    == The Snail Race (4:30) ==

    Bring up to date:
      Library evening was planned for 2027-04-10, and is taken not to have happened

    Categories:
      no   London Young Reels / Under 12s
             the festival turned it down

    Enter:
      nothing, since no category is open to this film

    Planned showings:
      Library evening can go ahead on 2027-04-20

    == Moon Cheese (4:30) ==

    Bring up to date:
      Library evening was planned for 2027-04-10, and is taken not to have happened

    Categories:
      yes  London Young Reels / Under 12s

    Clashes:
      Library evening on 2027-04-20 would spoil
        London Young Reels / Under 12s, which needs the UK premiere and ends on 2027-05-16

    Keep:
      2027-05-14  London Young Reels / Under 12s (selected)

    Planned showings:
      Library evening should wait until after London Young Reels ends on 2027-05-16

    == Long Worm (6:10) ==

    Categories:
      no   London Young Reels / Under 12s
             it's longer than 5:00
             entries have closed

    Enter:
      nothing, since no category is open to this film

    """
}

test "a rejection undoes a showing only once no other entry was standing on the first day" {
  festivals = [
    Festival {
      ..festival_in("Leeds", "2027-03-20", "2027-03-21"),
      name: "Leeds Clay Day",
      categories: [Category { name: "Primary" }, Category { name: "Open" }],
    },
    Festival { ..london_young_reels(), deadline: none },
  ]

  late = withdrawn(entered("Leeds Clay Day", :submitted, "Primary"), "2027-03-20")
  rejected = entered("Leeds Clay Day", :rejected)
  films = [
    Film { ..snail(), entries: [late, rejected] },
    Film { ..snail(), title: "Moon Cheese", entries: [rejected] },
  ]

  expect report_as_of("2027-03-21", festivals, films) == """
    == The Snail Race (4:30) ==

    Bring up to date:
      Leeds Clay Day has begun, and is taken to have shown the film

    Categories:
      no   Leeds Clay Day / Primary
             the festival turned it down
      no   Leeds Clay Day / Open
             the festival turned it down
      no   London Young Reels / Under 12s
             Leeds Clay Day has used up the UK premiere

    Enter:
      nothing, since no category is open to this film

    == Moon Cheese (4:30) ==

    Categories:
      no   Leeds Clay Day / Primary
             the festival turned it down
      no   Leeds Clay Day / Open
             the festival turned it down
      yes  London Young Reels / Under 12s

    Enter:
      2027-05-14  London Young Reels / Under 12s

    """
}
