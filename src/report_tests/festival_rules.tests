// Whole reports on the rules that festivals set: running times, ages, jobs and premieres.

import ../festivals { Category, Festival }
import ../films { Film, Maker, RunningTime }
import ../samples { day, festival_in, london, sample_film }
import ./helpers { report_as_of, showing, snail }

fn london_with(categories: [Category]) -> Festival {
  Festival { ..london(), name: "London Young Reels", categories }
}

test "each limit includes its own value, and each rule that's broken is given" {
  exact = RunningTime { seconds: 270 }
  festival = london_with([
    Category { name: "Long", min_time: RunningTime { seconds: 271 } },
    Category { name: "Exact", min_time: exact, max_time: exact },
    Category { name: "Tens", min_age: 10, max_age: 10 },
    Category { name: "Elevens", min_age: 11, age_of: :oldest_maker },
    Category { name: "Teens", min_age: 12, age_of: :oldest_maker },
    Category { name: "Unaided", adults_may_do: :only(["music"]) },
    Category { name: "Own Tunes", adults_may_do: :anything_except(["music"]) },
  ])

  film = Film { ..snail(), makers: sample_film().makers, adult_jobs: ["editing", "music"] }

  expect report_as_of(none, [festival], [film]) == """
    == The Snail Race (4:30) ==

    Categories:
      no   London Young Reels / Long
             it's shorter than 4:31
      yes  London Young Reels / Exact
      no   London Young Reels / Tens
             Ada is 11 on 2027-01-01, and the maximum age is 10
             Ben is 9 on 2027-01-01, and the minimum age is 10
      yes  London Young Reels / Elevens
      no   London Young Reels / Teens
             the oldest maker has to be at least 12 on 2027-01-01
      no   London Young Reels / Unaided
             an adult did the editing
      no   London Young Reels / Own Tunes
             an adult did the music

    Enter:
      2027-05-14  London Young Reels / Exact

    """
}

test "someone born on 29 February is a year older on 1 March" {
  categories: List<Category> = [Category { name: "Under 11s", max_age: 10 }]
  festivals = [
    Festival { ..london_with(categories), ages_on: day("2027-03-01") },
    Festival {
      ..festival_in("Leeds", "2027-03-20", "2027-03-20"),
      name: "Leeds Clay Day",
      ages_on: day("2027-02-28"),
      categories,
    },
  ]

  film = Film { ..snail(), makers: [Maker { name: "Cleo", born: day("2016-02-29") }] }

  expect report_as_of(none, festivals, [film]) == """
    == The Snail Race (4:30) ==

    Categories:
      no   London Young Reels / Under 11s
             Cleo is 11 on 2027-03-01, and the maximum age is 10
      yes  Leeds Clay Day / Under 11s

    Enter:
      2027-03-20  Leeds Clay Day / Under 11s

    """
}

test "a posting counts wherever its regions reach, and a vague screening is only asked about" {
  festival = london_with([
    Category { name: "UK First", premiere_in: ["UK"] },
    Category { name: "London First", premiere_in: ["London"] },
  ])

  film = Film {
    ..snail(),
    past_showings: [showing("Irish channel", "2026-12-01", :online_in(["Ireland"]))],
    planned_showings: [
      showing("School tour", "2027-02-01", :screening("England")),
      showing("English channel", "2027-02-02", :online_in(["England"])),
    ],
  }

  expect report_as_of(none, [festival], [film]) == """
    == The Snail Race (4:30) ==

    Give a more exact place:
      School tour is somewhere in England, and is taken to be outside London

    Categories:
      no   London Young Reels / UK First
             Irish channel has used up the UK premiere
      yes  London Young Reels / London First

    Clashes:
      English channel on 2027-02-02 would spoil
        London Young Reels / London First, which needs the London premiere and ends on 2027-05-16

    Enter:
      2027-05-14  London Young Reels / London First

    Planned showings:
      School tour can go ahead on 2027-02-01
      English channel should wait until after London Young Reels ends on 2027-05-16

    """
}

test "a premiere lasts through the last day, so festivals that share a day spoil each other" {
  festivals = [
    Festival { ..london(["UK"]), name: "London Young Reels" },
    Festival { ..festival_in("Leeds", "2027-05-16", "2027-05-18", ["UK"]), name: "Leeds Clay Day" },
  ]

  film = Film {
    ..snail(),
    planned_showings: [
      showing("Library evening", "2027-05-16", :screening("Bristol")),
      showing("Video site", "2027-05-17", :online),
    ],
  }

  expect report_as_of(none, festivals, [film]) == """
    == The Snail Race (4:30) ==

    Categories:
      yes  London Young Reels / Open
      yes  Leeds Clay Day / Open

    Clashes:
      Library evening on 2027-05-16 would spoil
        London Young Reels / Open, which needs the UK premiere and ends on 2027-05-16
        Leeds Clay Day / Open, which needs the UK premiere and ends on 2027-05-18
      Video site on 2027-05-17 would spoil
        Leeds Clay Day / Open, which needs the UK premiere and ends on 2027-05-18
      London Young Reels on 2027-05-14 would spoil
        Leeds Clay Day / Open, which needs the UK premiere and ends on 2027-05-18
      Leeds Clay Day on 2027-05-16 would spoil
        London Young Reels / Open, which needs the UK premiere and ends on 2027-05-16

    Enter:
      2027-05-14  London Young Reels / Open

    Leave out:
      Leeds Clay Day / Open, which would spoil London Young Reels / Open

    Planned showings:
      Library evening should wait until after London Young Reels ends on 2027-05-16
      Video site can go ahead on 2027-05-17

    """
}
