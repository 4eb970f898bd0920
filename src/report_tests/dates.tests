// What the report says as deadlines, festivals and planned days go by.

import ../festivals { Festival }
import ../films { Film }
import ../samples { day, festival_in, sample_film }
import ./helpers { lines_under, report_as_of, showing }

test "a festival is open through its deadline, closed through its last day, and then not listed" {
  london = Festival {
    ..festival_in("London", "2027-05-14", "2027-05-16"),
    deadline: day("2027-03-01"),
  }

  expect lines_under("Enter", report_as_of("2027-03-01", [london]))
    == ["2027-05-14  London / Open (by 2027-03-01)"]

  closed = report_as_of(each("2027-03-02", "2027-05-16"), [london])
  expect lines_under("Categories", closed) == ["no   London / Open", "       entries have closed"]
  expect lines_under("Enter", closed) == ["nothing, since no category is open to this film"]
  expect report_as_of("2027-05-17", [london]).lines()
    == ["== Snail (5:00) ==", "", "Enter:", "  nothing, since no category is open to this film"]
}

test "a festival with no deadline closes as it begins, and then pushes no other out" {
  festivals = [
    festival_in("Bristol", "2027-03-01", "2027-03-04"),
    festival_in("London", "2027-05-14", "2027-05-16", ["UK"]),
  ]

  expect lines_under("Enter", report_as_of("2027-02-28", festivals))
    == ["2027-03-01  Bristol / Open"]

  begun = report_as_of("2027-03-01", festivals)
  expect lines_under("Enter", begun) == ["2027-05-14  London / Open"]
  expect lines_under("Clashes", begun) == []
}

test "a showing whose day has gone by is planned for today, and that's said first" {
  film = Film {
    ..sample_film(),
    planned_showings: [
      showing("Tour", "2027-02-01", :screening("England")),
      showing("Posting", "2027-02-09", :online),
      showing("Link", "2027-02-10", :private),
    ],
  }

  london = festival_in("London", "2027-05-14", "2027-05-16", ["London"])
  report = report_as_of("2027-02-10", [london], [film])
  expect report.lines()[2..7] == [
    "Bring up to date:",
    "  Tour was planned for 2027-02-01, and is taken not to have happened",
    "  Posting was planned for 2027-02-09, and is taken not to have happened",
    "",
    "Give a more exact place:",
  ]

  expect lines_under("Clashes", report)[0] == "Posting on 2027-02-10 would spoil"
  expect lines_under("Planned showings", report) == [
    "Tour can go ahead on 2027-02-10",
    "Posting should wait until after London ends on 2027-05-16",
    "Link can go ahead on 2027-02-10",
  ]
}
