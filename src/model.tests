// Compares a Season's advice with a slow model on small, crowded seasons. The model is written from
// the rules in NOTES.md and calls none of the library. It treats a region as a set of towns.

import time { Date }
import ./eligibility { Refusal }
import ./festivals { AdultHelp, Age, Category, Entry, Festival }
import ./films { Film, Maker, RunningTime }
import ./recommendation { LeftOut }
import ./samples { day, sample_atlas }
import ./season { Advice, Season }
import ./showings { Audience, Showing }

// Dublin isn't in the atlas. It's here so that Ireland isn't wholly inside the UK.
type Town = bristol | london | belfast | dublin | chicago

table Region | title: Str | towns: [Town] {
  world      | "World"    | [:bristol, :london, :belfast, :dublin, :chicago]
  uk         | "UK"       | [:bristol, :london, :belfast]
  england    | "England"  | [:bristol, :london]
  ireland    | "Ireland"  | [:belfast, :dublin]
  bristol    | "Bristol"  | [:bristol]
  london     | "London"   | [:london]
  belfast    | "Belfast"  | [:belfast]
  chicago    | "Chicago"  | [:chicago]
}

// Days, ages and running times are all this small, so that they often fall on a limit.
type Small = Int where 0 <= it <= 3
type Few<T> = List<T> where it.size <= 6
type UpToTwo<T> = List<T> where it.size <= 2
type OneToThree<T> = List<T> where 1 <= it.size <= 3

type Reach = cinema(Region) | posted | posted_in(OneToThree<Region>) | hidden
type Job = camera | editing | music
type Help = welcome | just(UpToTwo<Job>) | barring(UpToTwo<Job>)

data Event { day: Small, reach: Reach }

// One who turns 0 is born on that day.
data Child { birthday: Small, turns: Small }

data Movie {
  seconds: Small,
  children: OneToThree<Child>,
  jobs: UpToTwo<Job>,
  past: UpToTwo<Event>,
  plans: UpToTwo<Event>,
}

data Span { low: Small?, high: Small? }
  where not (low is some(least) and high is some(most) and least > most)

data Limits { seconds: Span, ages: Span, goes_by_oldest: Bool, help: Help }
data Section { premieres: UpToTwo<Region>, limits: Limits? }

data Fest {
  opens: Small,
  extra_days: Small,
  reaches: OneToThree<Reach>,
  ages_on: Small,
  premieres: UpToTwo<Region>,
  sections: OneToThree<Section>,
}

fn Region.is_inside(self, other: Region) -> Bool { @towns.all(town => other.towns.has(town)) }

fn Region.meets(self, other: Region) -> Bool { @towns.any(town => other.towns.has(town)) }

fn is_seen_in(reach: Reach, area: Region) -> Bool {
  match reach {
    :cinema(place) => place.is_inside(area)
    :posted => true
    :posted_in(allowed) => allowed.any(region => region.meets(area))
    :hidden => false
  }
}

fn Limits.broken_by(self, movie: Movie, ages_on: Int) -> List<Text> {
  var reasons = List<Text>()
  if movie.seconds < (@seconds.low else 0) { reasons.push("short") }
  if movie.seconds > (@seconds.high else 3) { reasons.push("long") }

  ages = movie.children.map(child => if ages_on < child.birthday {
    child.turns - 1
  } else {
    child.turns
  })

  if @ages.low is not none or @ages.high is not none {
    for number, age in ages {
      if age < 0 {
        reasons.push("child {number} unborn")
      } else if age > (@ages.high else 3) {
        reasons.push("child {number} old at {age}")
      } else if age < (@ages.low else 0) and not @goes_by_oldest {
        reasons.push("child {number} young at {age}")
      }
    }
  }

  if @goes_by_oldest and @ages.low is some(low) and ages.all(age => age < low) {
    reasons.push("all young")
  }

  for job in movie.jobs {
    is_barred = match @help {
      :welcome => false
      :just(jobs) => not jobs.has(job)
      :barring(jobs) => jobs.has(job)
    }

    if is_barred { reasons.push(job.name) }
  }

  reasons
}

data Choice { number: Int, fest: Fest, section_number: Int, section: Section }

fn Choice.label(self) -> Text { "{@number}/{@section_number}" }

fn Choice.areas(self) -> List<Region> { @fest.premieres + @section.premieres }

fn Choice.minds(self, reach: Reach) -> Bool { @areas().any(area => is_seen_in(reach, area)) }

fn Choice.is_spoiled(self, on: Int, reach: Reach) -> Bool {
  on <= @fest.opens + @fest.extra_days and @minds(reach)
}

fn Choice.is_spoiled_by(self, other: Choice) -> Bool {
  other.number != @number and other.fest.reaches.any(reach => @is_spoiled(other.fest.opens, reach))
}

fn Choice.reasons_against(self, movie: Movie) -> List<Text> {
  var reasons = List<Text>()
  if @section.limits is some(limits) { reasons += limits.broken_by(movie, @fest.ages_on) }
  for number, event in movie.past {
    if @minds(event.reach) { reasons.push("past {number}") }
  }

  reasons
}

fn all_choices(fests: [Fest]) -> List<Choice> {
  var choices = List<Choice>()
  for number, fest in fests {
    for section_number, section in fest.sections {
      choices.push(Choice { number, fest, section_number, section })
    }
  }

  choices
}

// The choices that are taken, and a line for each one that gives way to another festival's.
fn preferred(choices: [Choice]) -> (List<Choice>, List<Text>) {
  var chosen = List<Choice>(), passed_over = List<Text>()
  for choice in choices {
    if chosen.any(other => other.number == choice.number) { continue }
    if chosen.first_where(other => other.is_spoiled_by(choice) or choice.is_spoiled_by(other))
        is some(rival) {
      relation = if rival.is_spoiled_by(choice) { "spoils" } else { "is spoiled by" }
      passed_over.push("{choice.label()} {relation} {rival.label()}")
    } else {
      chosen.push(choice)
    }
  }

  (chosen, passed_over)
}

fn festival_clashes(eligible: [Choice]) -> List<Text> {
  var clashes = List<Text>()
  for cause in eligible {
    for choice in eligible {
      if choice.is_spoiled_by(cause) {
        clashes.push_unique("{cause.number} spoils {choice.label()}")
      }
    }
  }

  clashes
}

fn vague_places(movie: Movie, eligible: [Choice]) -> Set<Text> {
  var reaches = List<(Text, Reach)>(), found = Set<Text>()
  for number, event in movie.past { reaches.push(("past {number}", event.reach)) }
  for number, event in movie.plans { reaches.push(("plan {number}", event.reach)) }
  for choice in eligible {
    for reach in choice.fest.reaches { reaches.push(("{choice.number}", reach)) }
  }

  for (name, reach) in reaches {
    :cinema(place) = reach else continue
    for area in eligible.flat_map(choice => choice.areas()) {
      if place.meets(area) and not place.is_inside(area) {
        found.add("{name} in {place.title} or {area.title}")
      }
    }
  }

  found
}

// The rest turns the model's values into the library's, and compares the answers.

fn date(days: Int) -> Date {
  day("2026-12-30").plus_days(days) else panic("a season is short")
}

fn titles(regions: [Region]) -> List<Text> { regions.map(region => "{region.title}") }

fn job_names(jobs: [Job]) -> List<Text> { jobs.map(job => "{job.name}") }

fn running_time(seconds: Small) -> RunningTime { RunningTime { seconds: u32(seconds) } }

fn audience(reach: Reach) -> Audience {
  match reach {
    :cinema(place) => :screening(place.title)
    :posted => :online
    :posted_in(regions) => :online_in(titles(regions))
    :hidden => :private
  }
}

fn showings(kind: Str, events: [Event]) -> List<Showing> {
  List.filled_by(events.size, at => Showing {
    name: "{kind} {at}",
    date: date(events[at].day),
    audience: audience(events[at].reach),
  })
}

fn maker(number: Int, child: Child) -> Maker {
  born = date(child.birthday).plus_months(-12 * child.turns) else panic("a child is young")
  Maker { name: "child {number}", born }
}

fn film(movie: Movie) -> Film {
  Film {
    title: "Snail",
    running_time: running_time(movie.seconds),
    makers: List.filled_by(movie.children.size, at => maker(at, movie.children[at])),
    adult_jobs: job_names(movie.jobs),
    past_showings: showings("past", movie.past),
    planned_showings: showings("plan", movie.plans),
  }
}

fn category(number: Int, section: Section) -> Category {
  open = Category { name: "{number}", premiere_in: titles(section.premieres) }
  limits = section.limits else return open
  Category {
    ..open,
    min_time: limits.seconds.low.map(running_time),
    max_time: limits.seconds.high.map(running_time),
    min_age: limits.ages.low,
    max_age: limits.ages.high,
    age_of: if limits.goes_by_oldest { :oldest_maker } else { :every_maker },
    adults_may_do: match limits.help {
      :welcome => :anything
      :just(jobs) => :only(job_names(jobs))
      :barring(jobs) => :anything_except(job_names(jobs))
    },
  }
}

fn festival(number: Int, fest: Fest) -> Festival {
  Festival {
    name: "{number}",
    first_day: date(fest.opens),
    last_day: date(fest.opens + fest.extra_days),
    audiences: fest.reaches.map(audience),
    ages_on: date(fest.ages_on),
    premiere_in: titles(fest.premieres),
    categories: List.filled_by(fest.sections.size, at => category(at, fest.sections[at])),
  }
}

fn label(entry: Entry) -> Text { "{entry.festival.name}/{entry.category.name}" }

fn reason(refusal: Refusal) -> Text {
  match refusal {
    :too_short(_) => "short"
    :too_long(_) => "long"
    :not_born(name) => "{name} unborn"
    :too_young(name, age, _) => "{name} young at {age}"
    :too_old(name, age, _) => "{name} old at {age}"
    :nobody_old_enough(_) => "all young"
    :adult_job(name) | :already_shown(name, _) => name
  }
}

fn obstacle(left_out: LeftOut) -> Text {
  match left_out.obstacle {
    :would_spoil(rival) => "{label(left_out.entry)} spoils {label(rival)}"
    :spoiled_by(rival) => "{label(left_out.entry)} is spoiled by {label(rival)}"
  }
}

fn compare(fests: [Fest], movie: Movie) {
  festivals = List.filled_by(fests.size, at => festival(at, fests[at]))
  advice = Season(sample_atlas(), job_names(Job.all), festivals).advise(film(movie))

  choices = all_choices(fests)
  expect advice.verdicts.map(verdict => (label(verdict.entry), verdict.refusals.map(reason)))
    == choices.map(choice => (choice.label(), choice.reasons_against(movie)))

  eligible = choices.filter(choice => choice.reasons_against(movie).is_empty())
  expect advice.eligible.map(label) == eligible.map(choice => choice.label())
  expect festival_clashes(eligible) == advice.festival_risks.flat_map(risk => {
    risk.losses.map(loss => "{risk.festival.name} spoils {label(loss.entry)}")
  })

  expect Set.of(advice.doubts.map(doubt => "{doubt.showing} in {doubt.place} or {doubt.area}"))
    == vague_places(movie, eligible)

  (chosen, passed_over) = preferred(eligible)
  expect advice.recommendation.entries.map(label) == chosen.map(choice => choice.label())
  expect advice.recommendation.left_out.map(obstacle) == passed_over

  expect advice.showing_risks.size == movie.plans.size and advice.timings.size == movie.plans.size
  for at, plan in movie.plans {
    spoiled = eligible.filter(choice => choice.is_spoiled(plan.day, plan.reach))
    expect advice.showing_risks[at].losses.map(loss => label(loss.entry))
      == spoiled.map(choice => choice.label())

    for on in plan.day..=8 {
      is_safe = not chosen.any(choice => choice.is_spoiled(on, plan.reach))
      expect advice.timings[at].allows(date(on)) == is_safe
    }
  }
}

test "advice matches the model" (fests: Few<Fest>, movie: Movie) { compare(fests, movie) }

// Above, a film is refused so often that few entries are left to clash.
test "advice matches the model when every category is open" (fests: Few<Fest>, movie: Movie) {
  open = fests.map(fest => Fest {
    ..fest,
    sections: fest.sections.map(section => Section { ..section, limits: none }),
  })

  compare(open, Movie { ..movie, past: [] })
}

test "a verdict matches the model when a category has limits" (
  fest: Fest,
  limits: Limits,
  movie: Movie,
) {
  compare([Fest { ..fest, sections: [Section { premieres: [], limits }] }], movie)
}
