// Checks the names in a season or a film against the lists of places and jobs.
//
// A misspelled place would count nowhere, and a misspelled job would slip past a ban. So a Season
// has the names checked here first, and the other modules take them on trust.

import unicode
import ./festivals { Category, Festival }
import ./films { Film }
import ./places { Atlas }
import ./showings { Audience }

// `owner` is the festival or the film that has the mistake.
pub type NameError =
  | unknown_place(owner: Text, place: Text)
  | unknown_job(owner: Text, job: Text)
  | repeated(kind: Text, name: Text)

NameError is Shown {
  fn text(self) -> Text {
    match self {
      :unknown_place(owner, place) => "{owner}: \"{place}\" isn't in the list of places"
      :unknown_job(owner, job) => "{owner}: \"{job}\" isn't in the list of jobs"
      :repeated(kind, name) => "there's already a {kind} called \"{name}\""
    }
  }
}

pub fn check_distinct(kind: Str, names: [Text]) {
  claim succeeds == are_distinct(names)

  var keys = Set<Text>()
  for name in names {
    if not keys.add(unicode.name_key(name)) { fail NameError.repeated(kind, name) }
  }
}

// No two of the names are the same, even if case is ignored.
pub spec fn are_distinct(names: [Text]) -> Bool {
  every j in 0..names.size {
    every i in 0..j { unicode.name_key(names[i]) != unicode.name_key(names[j]) }
  }
}

pub fn check_festival(festival: Festival, atlas: Atlas, jobs: [Text]) {
  claim succeeds == is_valid_festival(festival, atlas, jobs)

  check_distinct("category of {festival.name}", festival.categories.map(category => category.name))
  check_places(festival.name, festival.premiere_in, atlas)
  for audience in festival.audiences { check_audience(festival.name, audience, atlas) }
  for category in festival.categories { check_category(festival.name, category, atlas, jobs) }
}

// Its categories have different names, and every place and job that it mentions is listed.
pub spec fn is_valid_festival(festival: Festival, atlas: Atlas, jobs: [Text]) -> Bool {
  are_distinct(festival.categories.map(category => category.name))
    and (every area in festival.premiere_in { atlas.has(area) })
    and (every audience in festival.audiences { is_valid_audience(audience, atlas) })
    and every category in festival.categories { is_valid_category(category, atlas, jobs) }
}

pub fn check_film(film: Film, atlas: Atlas, jobs: [Text]) {
  claim succeeds == is_valid_film(film, atlas, jobs)

  check_jobs(film.title, film.adult_jobs, jobs)
  for showing in film.past_showings { check_audience(film.title, showing.audience, atlas) }
  for showing in film.planned_showings { check_audience(film.title, showing.audience, atlas) }
}

// Every place and job that it mentions is listed.
pub spec fn is_valid_film(film: Film, atlas: Atlas, jobs: [Text]) -> Bool {
  (every job in film.adult_jobs { jobs.has(job) })
    and (every showing in film.past_showings { is_valid_audience(showing.audience, atlas) })
    and every showing in film.planned_showings { is_valid_audience(showing.audience, atlas) }
}

fn check_category(owner: Str, category: Category, atlas: Atlas, jobs: [Text]) {
  claim succeeds == is_valid_category(category, atlas, jobs)

  check_places(owner, category.premiere_in, atlas)
  match category.adults_may_do {
    :anything => {}
    :only(named) | :anything_except(named) => check_jobs(owner, named, jobs)
  }
}

spec fn is_valid_category(category: Category, atlas: Atlas, jobs: [Text]) -> Bool {
  (every area in category.premiere_in { atlas.has(area) }) and match category.adults_may_do {
    :anything => true
    :only(named) | :anything_except(named) => every job in named { jobs.has(job) }
  }
}

fn check_audience(owner: Str, audience: Audience, atlas: Atlas) {
  claim succeeds == is_valid_audience(audience, atlas)

  match audience {
    :screening(place) => check_places(owner, [place], atlas)
    :online_in(regions) => check_places(owner, regions, atlas)
    :online | :private => {}
  }
}

spec fn is_valid_audience(audience: Audience, atlas: Atlas) -> Bool {
  match audience {
    :screening(place) => atlas.has(place)
    :online_in(regions) => every region in regions { atlas.has(region) }
    :online | :private => true
  }
}

fn check_places(owner: Str, named: [Text], atlas: Atlas) {
  for place in named {
    if not atlas.has(place) { fail NameError.unknown_place(owner, place) }
  }
}

fn check_jobs(owner: Str, named: [Text], jobs: [Text]) {
  for job in named {
    if not jobs.has(job) { fail NameError.unknown_job(owner, job) }
  }
}
