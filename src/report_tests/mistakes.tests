// Mistakes in the record of a season, for which there's no report. main.tests has their wording.

import ../films { Film }
import ../record { ProgressError }
import ../samples { day, entered, withdrawn }
import ./helpers { berlin_shorts, london_young_reels, report_as_of, showing, snail, zagreb_junior }

test "an entry without today is refused" {
  film = Film { ..snail(), entries: [entered("Berlin Shorts", :submitted, "Open")] }

  expect report_as_of(none, [berlin_shorts()], [film]) fails ProgressError.entry_without_today(
    "The Snail Race"
  )
}

test "an entry in another festival's category is refused" {
  film = Film { ..snail(), entries: [entered("Zagreb Junior", :rejected, "Under 12s")] }

  expect report_as_of(
    "2027-03-01",
    [london_young_reels(), zagreb_junior()],
    [film],
  ) fails ProgressError.unknown_category("The Snail Race", "Zagreb Junior", "Under 12s")
}

test "two entries that aren't withdrawn, or two in one category, are refused" {
  panorama = entered("Zagreb Junior", :submitted, "Panorama")
  (one, other) = each(
    (panorama, entered("Zagreb Junior", :rejected, "First Look")),
    (withdrawn(panorama, "2027-02-01"), panorama),
  )
  film = Film { ..snail(), entries: [one, other] }

  expect report_as_of("2027-02-10", [zagreb_junior()], [film]) fails ProgressError.second_entry(
    "The Snail Race",
    "Zagreb Junior",
  )
}

test "a past showing after today is refused" {
  film = Film { ..snail(), past_showings: [showing("Spring fair", "2027-03-02", :private)] }

  expect report_as_of(
    "2027-03-01",
    [london_young_reels()],
    [film],
  ) fails ProgressError.not_yet_past("The Snail Race", "Spring fair", _)
}

test "a withdrawal after today is refused" {
  made = entered("London Young Reels", :submitted, "Under 12s")
  film = Film { ..snail(), entries: [withdrawn(made, "2027-02-11")] }

  expect report_as_of(
    "2027-02-10",
    [london_young_reels()],
    [film],
  ) fails ProgressError.not_yet_withdrawn("The Snail Race", "London Young Reels", date)
    and date == day("2027-02-11")
}
