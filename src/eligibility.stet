// Whether a film, as it stands today, meets a category's rules.

import time { Date }
import ./festivals { Category, Entry }
import ./films { Film, Maker, RunningTime }
import ./places { Atlas }

// A rule that a film breaks.
pub type Refusal =
  | too_short(limit: RunningTime)
  | too_long(limit: RunningTime)
  | not_born(maker: Text)
  | too_young(maker: Text, age: Int, limit: Int)
  | too_old(maker: Text, age: Int, limit: Int)
  | nobody_old_enough(limit: Int)
  | adult_job(job: Text)
  | already_shown(showing: Text, area: Text)

// Every rule of the category and its festival that the film breaks.
pub fn refusals(film: Film, entry: Entry, atlas: Atlas) -> List<Refusal> {
  claim result.is_empty() == is_eligible(film, entry, atlas)

  time_refusals(film.running_time, entry.category)
    + age_refusals(film.makers, entry.category, entry.festival.ages_on)
    + job_refusals(film.adult_jobs, entry.category)
    + premiere_refusals(film, entry, atlas)
}

pub spec fn is_eligible(film: Film, entry: Entry, atlas: Atlas) -> Bool {
  fits_time(film.running_time, entry.category)
    and fits_ages(film.makers, entry.category, entry.festival.ages_on)
    and fits_jobs(film.adult_jobs, entry.category)
    and is_premiere(film, entry, atlas)
}

spec fn fits_time(time: RunningTime, category: Category) -> Bool {
  (if category.min_time is some(limit) { time.seconds >= limit.seconds })
    and (if category.max_time is some(limit) { time.seconds <= limit.seconds })
}

fn time_refusals(time: RunningTime, category: Category) -> List<Refusal> {
  claim result.is_empty() == fits_time(time, category)

  if category.min_time is some(limit) and time.seconds < limit.seconds {
    return [:too_short(limit)]
  }

  if category.max_time is some(limit) and time.seconds > limit.seconds { return [:too_long(limit)] }
  []
}

spec fn fits_ages(makers: [Maker], category: Category, date: Date) -> Bool {
  (if category.min_age is not none or category.max_age is not none {
    every maker in makers { maker.has_turned(0, date) }
  })
    and (if category.max_age is some(limit) {
      every maker in makers { not maker.has_turned(limit + 1, date) }
    })
    and (if category.min_age is some(limit) {
      match category.age_of {
        :every_maker => every maker in makers { maker.has_turned(limit, date) }
        :oldest_maker => any maker in makers { maker.has_turned(limit, date) }
      }
    })
}

fn age_refusals(makers: [Maker], category: Category, date: Date) -> List<Refusal> {
  claim result.is_empty() == fits_ages(makers, category, date)

  if category.min_age is none and category.max_age is none { return [] }

  var found = makers.filter_map(maker => maker_refusal(maker, category, date))
  if category.age_of is :oldest_maker and category.min_age is some(limit) {
    is_met = makers.any(maker => maker.age_on(date) is some(age) and age >= limit)
    if not is_met { found.push(:nobody_old_enough(limit)) }
  }

  found
}

fn maker_refusal(maker: Maker, category: Category, date: Date) -> Refusal? {
  age = maker.age_on(date) else return :not_born(maker.name)
  if category.max_age is some(limit) and age > limit { return :too_old(maker.name, age, limit) }
  if category.age_of is :every_maker and category.min_age is some(limit) and age < limit {
    return :too_young(maker.name, age, limit)
  }

  none
}

spec fn fits_jobs(jobs: [Text], category: Category) -> Bool {
  match category.adults_may_do {
    :anything => true
    :only(allowed) => every job in jobs { allowed.has(job) }
    :anything_except(barred) => every job in jobs { not barred.has(job) }
  }
}

fn job_refusals(jobs: [Text], category: Category) -> List<Refusal> {
  claim result.is_empty() == fits_jobs(jobs, category)

  jobs.filter(job => not category.adults_may_do.allows(job)).map(job => Refusal.adult_job(job))
}

spec fn is_premiere(film: Film, entry: Entry, atlas: Atlas) -> Bool {
  every showing in film.past_showings { not entry.excludes(showing.audience, atlas) }
}

fn premiere_refusals(film: Film, entry: Entry, atlas: Atlas) -> List<Refusal> {
  claim result.is_empty() == is_premiere(film, entry, atlas)

  film.past_showings.filter_map(showing => {
    Refusal.already_shown(showing.name, try entry.premiere_lost_to(showing.audience, atlas))
  })
}
