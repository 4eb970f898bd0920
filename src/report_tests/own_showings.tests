// A festival's own showing, when the teacher lists it among the film's past ones.

import ../festivals { Festival }
import ../films { Film }
import ../record { ProgressError }
import ../samples { day, entered, festival_in, sample_film, withdrawn }
import ../showings { Audience }
import ./helpers { london_young_reels, report_as_of, showing, snail, zagreb_junior }

fn shown_by_london_in(place: Str) -> Film {
  Film {
    ..snail(),
    past_showings: [showing("London Young Reels", "2027-05-14", :screening(place))],
    entries: [entered("London Young Reels", :selected, "Under 12s")],
  }
}

test "a past showing is a festival's own only with its name, an audience as written, and its days" {
  london = Festival {
    ..festival_in("London", "2027-05-14", "2027-05-16"),
    audiences: [:screening("London"), :online_in(["UK", "Ireland"])],
  }

  festivals = [london, festival_in("Chicago", "2027-09-01", "2027-09-02", ["World"])]
  (name, is_its_name) = each(("London", true), ("london", false), ("Chicago", false))
  (date, is_its_day) =
    each(("2027-05-13", false), ("2027-05-14", true), ("2027-05-16", true), ("2027-05-17", false))
  (audience, is_its_audience) = each(
    (Audience.screening("London"), true),
    (Audience.online_in(["UK", "Ireland"]), true),
    (Audience.online_in(["Ireland", "UK"]), false),
    (Audience.screening("England"), false),
  )

  (made, has_shown) = each(
    (entered("London", :submitted), true),
    (withdrawn(entered("London", :selected), "2027-05-14"), true),
    (withdrawn(entered("London", :selected), "2027-05-13"), false),
    (entered("London", :rejected), false),
  )

  unlisted = Film { ..sample_film(), entries: [made] }
  listed = Film { ..unlisted, past_showings: [showing(name, date, audience)] }
  report = report_as_of("2027-05-17", festivals, [listed])
  expect report.contains("{name} has used up the World premiere")
  expect (report == report_as_of("2027-05-17", festivals, [unlisted]))
    == (is_its_name and is_its_day and is_its_audience and has_shown)
}

test "a festival's own screening doesn't count against it, or twice against another" {
  festivals = [london_young_reels(), Festival { ..zagreb_junior(), deadline: none }]

  expect report_as_of("2027-05-15", festivals, [shown_by_london_in("London")]) == """
    == The Snail Race (4:30) ==

    Categories:
      yes  London Young Reels / Under 12s
      no   Zagreb Junior / First Look
             London Young Reels has used up the World premiere
      yes  Zagreb Junior / Panorama

    Keep:
      2027-05-14  London Young Reels / Under 12s (selected)

    Enter:
      2027-09-08  Zagreb Junior / Panorama

    """
}

test "a screening with a festival's name, but not one of its audiences, counts against it" {
  expect report_as_of("2027-05-15", [london_young_reels()], [shown_by_london_in("Bristol")]) == """
    == The Snail Race (4:30) ==

    Categories:
      no   London Young Reels / Under 12s
             London Young Reels has used up the UK premiere

    Withdraw:
      London Young Reels / Under 12s, which the film isn't eligible for

    Enter:
      nothing, since no category is open to this film

    """
}

test "a festival's own screening is still refused if it's after today" {
  var film = shown_by_london_in("London")
  film.past_showings[0].date = day("2027-05-16")

  expect report_as_of(
    "2027-05-15",
    [london_young_reels()],
    [film],
  ) fails ProgressError.not_yet_past("The Snail Race", "London Young Reels", _)
}
