// What the teacher knows about a film.

import json { Json }
import time { Date }
import ./showings { Showing }

pub data Film is Json {
  title: Text,
  running_time: RunningTime,
  makers: Makers,

  // These two have no default, so that a forgotten list can't make a film look eligible.
  adult_jobs: List<Text>,
  past_showings: List<Showing>,

  planned_showings: List<Showing> = [],  // the club's own, apart from festivals

  // The entries that the teacher has made. Despite the name, which is the file's, none is an Entry.
  entries: List<Submission> = [],
}

// An entry that the teacher has made, and what has come of it.
pub data Submission is Json {
  festival: Text,
  category: Text,
  status: Status,              // a withdrawal leaves this as it was
  withdrawn_on: Date? = none,  // the only record of a withdrawal, since a Withdrawal is advice
} where status is not :rejected or withdrawn_on is none, "a rejected entry can't have withdrawn_on"

pub type Status = submitted | selected | rejected

pub Status is Json

pub type Makers = List<Maker> where not it.is_empty(), "needs at least one maker"

pub data Maker is Json { name: Text, born: Date }

// The maker's age in whole years, or none before their birth.
pub fn Maker.age_on(self, date: Date) -> Int? {
  claim (result is none) == not @has_turned(0, date)
  claim if result is some(age) { @has_turned(age, date) and not @has_turned(age + 1, date) }

  is_before_birthday = (date.month, date.day) < (@born.month, @born.day)
  age = date.year - @born.year - (if is_before_birthday { 1 } else { 0 })
  if age >= 0 { age } else { none }
}

// Whether the birthday at which the maker reaches this age is on or before the date.
pub spec fn Maker.has_turned(self, age: Int, date: Date) -> Bool {
  (@born.year + age) * 10_000 + @born.month * 100 + @born.day
    <= date.year * 10_000 + date.month * 100 + date.day
}

// It's written as 4:30 or 1:04:30. A bare number is refused, as it could be minutes or seconds.
pub data RunningTime { seconds: u32 }

pub RunningTime is Shown {
  fn text(self) -> Text { "{@seconds / 60}:{(@seconds % 60).zero_pad(2)}" }
}

pub RunningTime is FromText {
  misfit = "must be minutes and seconds, such as \"4:30\""

  fn read(text: Str) -> RunningTime? {
    parts = text.split(':').list()
    if not 2 <= parts.size <= 3 { return none }

    var seconds = Int(try u32.of(try parts[0].parse_digits(10)))
    for part in parts[1..] {
      sixtieths = try part.parse_digits(10)
      if part.size != 2 or sixtieths >= 60 { return none }
      seconds = seconds * 60 + Int(sixtieths)
    }

    RunningTime { seconds: try u32.of(seconds) }
  }
}
