// Whether a film, as it stands today, meets a category's rules.

import time { Date }
import ./festivals { Category, Entry, Festival }
import ./films { Film, Maker, RunningTime }
import ./places { Atlas }

// A rule that a film breaks.
pub type Refusal =
  | too_short(limit: RunningTime)
  | too_long(limit: RunningTime)
  | not_born(maker: Text)
  | too_young(maker: Text, age: Int, limit: Int)
  | too_old(maker: Text, age: Int, limit: Int)
  | nobody_old_enough(limit: Int)
  | adult_job(job: Text)
  | already_shown(showing: Text, area: Text)

// Every rule of the category and its festival that the film breaks. `shown_by` has the festivals
// that have shown it.
pub fn refusals(film: Film, shown_by: [Festival], entry: Entry, atlas: Atlas) -> List<Refusal> {
  claim result.is_empty() == is_eligible(film, shown_by, entry, atlas)
  claim every refusal in result { is_justified(refusal, film, shown_by, entry, atlas) }

  // No reason is held back, though a showing is blamed for just one of the areas that it used up.
  claim every refusal: Refusal {
    if refusal is not :already_shown(_, _) and is_justified(refusal, film, shown_by, entry, atlas) {
      result.has(refusal)
    }
  }

  claim every showing in film.past_showings {
    if entry.excludes(showing.audience, atlas) { blames(result, showing.name) }
  }

  claim every festival in shown_by {
    if entry.excludes_festival(festival, atlas) { blames(result, festival.name) }
  }

  time_refusals(film.running_time, entry.category)
    + age_refusals(film.makers, entry.category, entry.festival.ages_on)
    + job_refusals(film.adult_jobs, entry.category)
    + premiere_refusals(film, entry, atlas)
    + festival_refusals(shown_by, entry, atlas)
}

pub spec fn is_eligible(film: Film, shown_by: [Festival], entry: Entry, atlas: Atlas) -> Bool {
  fits_time(film.running_time, entry.category)
    and fits_ages(film.makers, entry.category, entry.festival.ages_on)
    and fits_jobs(film.adult_jobs, entry.category)
    and is_premiere(film, entry, atlas)
    and every festival in shown_by { not entry.excludes_festival(festival, atlas) }
}

// The category has this rule, the film breaks it, and the names and numbers given are the real
// ones.
pub spec fn is_justified(
  refusal: Refusal,
  film: Film,
  shown_by: [Festival],
  entry: Entry,
  atlas: Atlas,
) -> Bool {
  category = entry.category
  date = entry.festival.ages_on
  match refusal {
    :too_short(limit) => category.min_time == limit and film.running_time.seconds < limit.seconds
    :too_long(limit) => category.max_time == limit and film.running_time.seconds > limit.seconds
    :not_born(name) => (category.min_age is not none or category.max_age is not none)
      and any maker in film.makers { maker.name == name and not maker.has_turned(0, date) }
    :too_young(name, age, limit) => category.age_of is :every_maker
      and category.min_age == limit
      and age < limit
      and is_aged(film.makers, name, age, date)
    :too_old(name, age, limit) =>
      category.max_age == limit and age > limit and is_aged(film.makers, name, age, date)
    :nobody_old_enough(limit) => category.age_of is :oldest_maker
      and category.min_age == limit
      and every maker in film.makers { not maker.has_turned(limit, date) }
    :adult_job(job) => film.adult_jobs.has(job) and not fits_jobs([job], category)
    :already_shown(name, area) => (any showing in film.past_showings {
      showing.name == name and entry.loses(area, showing.audience, atlas)
    })
      or any festival in shown_by {
        festival.name == name
          and name != entry.festival.name
          and any audience in festival.audiences { entry.loses(area, audience, atlas) }
      }
  }
}

spec fn blames(refusals: [Refusal], showing: Text) -> Bool {
  any refusal in refusals { refusal is :already_shown(name, _) and name == showing }
}

spec fn is_aged(makers: [Maker], name: Text, age: Int, date: Date) -> Bool {
  age >= 0 and any maker in makers {
    maker.name == name and maker.has_turned(age, date) and not maker.has_turned(age + 1, date)
  }
}

spec fn fits_time(time: RunningTime, category: Category) -> Bool {
  (if category.min_time is some(limit) { time.seconds >= limit.seconds })
    and (if category.max_time is some(limit) { time.seconds <= limit.seconds })
}

fn time_refusals(time: RunningTime, category: Category) -> List<Refusal> {
  claim result.is_empty() == fits_time(time, category)

  if category.min_time is some(limit) and time.seconds < limit.seconds {
    return [:too_short(limit)]
  }

  if category.max_time is some(limit) and time.seconds > limit.seconds { return [:too_long(limit)] }
  []
}

spec fn fits_ages(makers: [Maker], category: Category, date: Date) -> Bool {
  (if category.min_age is not none or category.max_age is not none {
    every maker in makers { maker.has_turned(0, date) }
  })
    and (if category.max_age is some(limit) {
      every maker in makers { not maker.has_turned(limit + 1, date) }
    })
    and (if category.min_age is some(limit) {
      match category.age_of {
        :every_maker => every maker in makers { maker.has_turned(limit, date) }
        :oldest_maker => any maker in makers { maker.has_turned(limit, date) }
      }
    })
}

fn age_refusals(makers: [Maker], category: Category, date: Date) -> List<Refusal> {
  claim result.is_empty() == fits_ages(makers, category, date)

  if category.min_age is none and category.max_age is none { return [] }

  var found = makers.filter_map(maker => maker_refusal(maker, category, date))
  if category.age_of is :oldest_maker and category.min_age is some(limit) {
    is_met = makers.any(maker => maker.age_on(date) is some(age) and age >= limit)
    if not is_met { found.push(:nobody_old_enough(limit)) }
  }

  found
}

fn maker_refusal(maker: Maker, category: Category, date: Date) -> Refusal? {
  age = maker.age_on(date) else return :not_born(maker.name)
  if category.max_age is some(limit) and age > limit { return :too_old(maker.name, age, limit) }
  if category.age_of is :every_maker and category.min_age is some(limit) and age < limit {
    return :too_young(maker.name, age, limit)
  }

  none
}

spec fn fits_jobs(jobs: [Text], category: Category) -> Bool {
  match category.adults_may_do {
    :anything => true
    :only(allowed) => every job in jobs { allowed.has(job) }
    :anything_except(barred) => every job in jobs { not barred.has(job) }
  }
}

fn job_refusals(jobs: [Text], category: Category) -> List<Refusal> {
  claim result.is_empty() == fits_jobs(jobs, category)

  jobs.filter(job => not category.adults_may_do.allows(job)).map(job => Refusal.adult_job(job))
}

spec fn is_premiere(film: Film, entry: Entry, atlas: Atlas) -> Bool {
  every showing in film.past_showings { not entry.excludes(showing.audience, atlas) }
}

fn premiere_refusals(film: Film, entry: Entry, atlas: Atlas) -> List<Refusal> {
  claim result.is_empty() == is_premiere(film, entry, atlas)
  claim every showing in film.past_showings {
    if entry.excludes(showing.audience, atlas) { blames(result, showing.name) }
  }

  film.past_showings.filter_map(showing => {
    Refusal.already_shown(showing.name, try entry.premiere_lost_to(showing.audience, atlas))
  })
}

fn festival_refusals(shown_by: [Festival], entry: Entry, atlas: Atlas) -> List<Refusal> {
  claim result.is_empty()
    == every festival in shown_by { not entry.excludes_festival(festival, atlas) }

  claim every festival in shown_by {
    if entry.excludes_festival(festival, atlas) { blames(result, festival.name) }
  }

  shown_by.filter_map(festival => {
    Refusal.already_shown(festival.name, try entry.premiere_lost_at(festival, atlas))
  })
}
