import ./festivals { Festival }
import ./samples { day, festival_in, london, sample_atlas, sample_film }
import ./showings { Audience, Showing }

fn open() -> Category { Category { name: "Open" } }

fn judge(
  category: Category,
  festival: Festival = london(),
  film: Film = sample_film(),
  shown_by: [Festival] = [],
) -> List<Refusal> {
  refusals(
    film,
    shown_by,
    Entry { festival: Frozen.of(festival), category: Frozen.of(category) },
    sample_atlas(),
  )
}

fn shown_to(audience: Audience, date: Str = "2026-12-01") -> Film {
  Film { ..sample_film(), past_showings: [Showing { name: "Gala", date: day(date), audience }] }
}

test "running time limits are exact to the second" {
  exact = RunningTime { seconds: 300 }
  under = RunningTime { seconds: 299 }
  over = RunningTime { seconds: 301 }
  expect judge(Category { ..open(), min_time: exact, max_time: exact }) == []
  expect judge(Category { ..open(), max_time: under }) == [:too_long(under)]
  expect judge(Category { ..open(), min_time: over }) == [:too_short(over)]
}

test "every maker has to be within the age limits" {
  expect judge(Category { ..open(), min_age: 9, max_age: 11 }) == []
  expect judge(Category { ..open(), min_age: 10, max_age: 10 })
    == [:too_old("Ada", 11, 10), :too_young("Ben", 9, 10)]
}

test "a category may go by the oldest maker" {
  by_oldest = Category { ..open(), age_of: :oldest_maker }
  expect judge(Category { ..by_oldest, min_age: 11 }) == []
  expect judge(Category { ..by_oldest, max_age: 10 }) == [:too_old("Ada", 11, 10)]
  expect judge(Category { ..by_oldest, min_age: 12 }) == [:nobody_old_enough(12)]
}

test "ages are taken on the festival's own reference date" {
  juniors = Category { ..open(), max_age: 11 }
  expect judge(juniors, Festival { ..london(), ages_on: day("2027-06-14") }) == []
  expect judge(juniors, Festival { ..london(), ages_on: day("2027-06-15") })
    == [:too_old("Ada", 12, 11)]

  long_ago = Festival { ..london(), ages_on: day("2017-01-01") }
  expect judge(juniors, long_ago) == [:not_born("Ben")]
  expect judge(open(), long_ago) == []
}

test "adults may do only the jobs that the category allows" {
  expect judge(Category { ..open(), adults_may_do: :only(["music", "editing"]) }) == []
  expect judge(Category { ..open(), adults_may_do: :only([]) }) == [:adult_job("editing")]
  expect judge(Category { ..open(), adults_may_do: :anything_except(["music"]) }) == []
  expect judge(Category { ..open(), adults_may_do: :anything_except(["editing"]) })
    == [:adult_job("editing")]
}

test "the premiere conditions of the festival and the category both apply" {
  festival = Festival { ..london(), premiere_in: ["London"] }
  irish = Category { ..open(), premiere_in: ["Ireland"] }
  expect judge(irish, festival, shown_to(:screening("Bristol"))) == []
  expect judge(irish, festival, shown_to(:screening("London")))
    == [:already_shown("Gala", "London")]
  expect judge(irish, festival, shown_to(:screening("Belfast")))
    == [:already_shown("Gala", "Ireland")]
  expect judge(open(), london(), shown_to(:online)) == []
}

test "a past showing counts whatever its date" {
  expect judge(Category { ..open(), premiere_in: ["UK"] }, film: shown_to(:online, "2062-12-01"))
    == [:already_shown("Gala", "UK")]
}

test "a festival that has shown the film is blamed once, after its own showings, but not by itself" {
  new = Category { ..open(), premiere_in: ["Ireland", "UK"] }
  touring = Festival {
    ..festival_in("Bristol", "2027-03-01", "2027-03-02"),
    audiences: [:private, :screening("Bristol"), :online],
  }

  shown_by = [touring, london(), festival_in("Belfast", "2027-01-01", "2027-01-01")]
  expect judge(new, london(), shown_to(:online), shown_by) == [
    :already_shown("Gala", "Ireland"),
    :already_shown("Bristol", "UK"),
    :already_shown("Belfast", "Ireland"),
  ]
}
