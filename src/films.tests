import ./samples { day }

fn age(born: Str, date: Str) -> Int? { Maker { name: "Ada", born: day(born) }.age_on(day(date)) }

test "a maker is a year older on their birthday" {
  expect age("2015-06-15", "2027-06-14") == 11
  expect age("2015-06-15", "2027-06-15") == 12
  expect age("2015-12-31", "2027-01-01") == 11
}

test "a leap-day birthday falls on 1 March in other years" {
  expect age("2016-02-29", "2027-02-28") == 10
  expect age("2016-02-29", "2027-03-01") == 11
  expect age("2016-02-29", "2028-02-29") == 12
}

test "a maker has no age before their birth" {
  expect age("2015-06-15", "2015-06-14") is none
  expect age("2015-06-15", "2015-06-15") == 0
}

test "ages agree with the calendar library" (born: Date, date: Date) {
  expected: Int? = if born <= date { born.months_until(date) / 12 } else { none }
  expect Maker { name: "Ada", born }.age_on(date) == expected
}

test "a running time has minutes and seconds, and may have hours" {
  expect RunningTime.read("4:05") == RunningTime { seconds: 245 }
  expect RunningTime.read("90:00") == RunningTime { seconds: 5400 }
  expect RunningTime.read("1:30:00") == RunningTime { seconds: 5400 }
}

test "an unclear running time is refused" {
  text = each("", "5", "4:5", "4:60", "-4:30", "4.30", ":30", "1:00:00:00", "4294967295:00:00")
  expect RunningTime.read(text) is none
}

test "a running time reads back as it's printed" (time: RunningTime) {
  expect RunningTime.read("{time}") == time
}
