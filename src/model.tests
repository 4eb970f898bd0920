// Compares a Season's advice with a slow model on small, crowded seasons. The model is written from
// the rules in NOTES.md and calls none of the library. It treats a region as a set of towns.

import time { Date }
import ./actions { Withdrawal }
import ./eligibility { Refusal }
import ./festivals { AdultHelp, Age, Category, Entry, Festival }
import ./films { Film, Maker, RunningTime, Status, Submission }
import ./recommendation { LeftOut }
import ./samples { day, sample_atlas }
import ./season { Season }
import ./showings { Audience, Showing }
import ./verdicts { Verdict }

// Dublin isn't in the atlas. It's here so that Ireland isn't wholly inside the UK.
type Town = bristol | london | belfast | dublin | chicago

table Region | title: Str | towns: [Town] {
  world      | "World"    | [:bristol, :london, :belfast, :dublin, :chicago]
  uk         | "UK"       | [:bristol, :london, :belfast]
  england    | "England"  | [:bristol, :london]
  ireland    | "Ireland"  | [:belfast, :dublin]
  bristol    | "Bristol"  | [:bristol]
  london     | "London"   | [:london]
  belfast    | "Belfast"  | [:belfast]
  chicago    | "Chicago"  | [:chicago]
}

// Days, ages and running times are all this small, so that they often fall on a limit.
type Small = Int where 0 <= it <= 3
type Today = Int where -2 <= it <= 4
type Few<T> = List<T> where it.size <= 6
type UpToTwo<T> = List<T> where it.size <= 2
type OneToThree<T> = List<T> where 1 <= it.size <= 3

type Reach = cinema(Region) | posted | posted_in(OneToThree<Region>) | hidden
type Job = camera | editing | music
type Help = welcome | just(UpToTwo<Job>) | barring(UpToTwo<Job>)

data Event { day: Small, reach: Reach }

// A past showing may have the name of the festival with this number.
data Past { event: Event, named_for: Small? }

// One who turns 0 is born on that day.
data Child { birthday: Small, turns: Small }

data Movie {
  seconds: Small,
  children: OneToThree<Child>,
  jobs: UpToTwo<Job>,
  past: UpToTwo<Past>,
  plans: UpToTwo<Event>,
}

data Span { low: Small?, high: Small? }
  where not (low is some(least) and high is some(most) and least > most)

data Limits { seconds: Span, ages: Span, goes_by_oldest: Bool, help: Help }
data Section { premieres: UpToTwo<Region>, limits: Limits?, made: Made? = none }

// The film's entry in a section.
data Made { status: Status, withdrawn_on: Today? }

data Fest {
  days_closed: Small?,  // between its deadline and the day that it opens
  opens: Small,
  extra_days: Small,
  reaches: OneToThree<Reach>,
  ages_on: Small,
  premieres: UpToTwo<Region>,
  sections: OneToThree<Section>,
}

fn Region.is_inside(self, other: Region) -> Bool { @towns.all(town => other.towns.has(town)) }

fn Region.meets(self, other: Region) -> Bool { @towns.any(town => other.towns.has(town)) }

fn is_seen_in(reach: Reach, area: Region) -> Bool {
  match reach {
    :cinema(place) => place.is_inside(area)
    :posted => true
    :posted_in(allowed) => allowed.any(region => region.meets(area))
    :hidden => false
  }
}

fn Limits.broken_by(self, movie: Movie, ages_on: Int) -> List<Text> {
  var reasons = List<Text>()
  if movie.seconds < (@seconds.low else 0) { reasons.push("short") }
  if movie.seconds > (@seconds.high else 3) { reasons.push("long") }

  ages = movie.children.map(child => if ages_on < child.birthday {
    child.turns - 1
  } else {
    child.turns
  })

  if @ages.low is not none or @ages.high is not none {
    for number, age in ages {
      if age < 0 {
        reasons.push("child {number} unborn")
      } else if age > (@ages.high else 3) {
        reasons.push("child {number} old at {age}")
      } else if age < (@ages.low else 0) and not @goes_by_oldest {
        reasons.push("child {number} young at {age}")
      }
    }
  }

  if @goes_by_oldest and @ages.low is some(low) and ages.all(age => age < low) {
    reasons.push("all young")
  }

  for job in movie.jobs {
    is_barred = match @help {
      :welcome => false
      :just(jobs) => not jobs.has(job)
      :barring(jobs) => jobs.has(job)
    }

    if is_barred { reasons.push(job.name) }
  }

  reasons
}

type Phase = open | closed | running | over

fn Fest.phase(self, today: Int?) -> Phase {
  now = today else return :open
  if now > @opens + @extra_days { return :over }
  if now >= @opens { return :running }
  if @days_closed is some(days) and @opens - now <= days { :closed } else { :open }
}

// The statuses of the entries that were standing as it began, if it has.
fn Fest.screened(self, today: Int?) -> List<Status> {
  if @phase(today) is :open | :closed { return [] }
  @sections
    .filter_map(section => section.made)
    .filter(made => not (made.withdrawn_on is some(on) and @phase(on) is :open | :closed))
    .map(made => made.status)
    .filter(status => status is :submitted | :selected)
}

fn Fest.has_screened(self, today: Int?) -> Bool { not @screened(today).is_empty() }

fn Past.name(self, number: Int) -> Text {
  if @named_for is some(fest) { "{fest}" } else { "past {number}" }
}

fn Past.is_a_festivals_own(self, fests: [Fest], today: Int?) -> Bool {
  fest = fests.get(@named_for else return false) else return false
  fest.has_screened(today) and fest.phase(@event.day) is :running and fest.reaches.has(@event.reach)
}

// The names and reaches of the past showings that count.
fn Movie.history(self, fests: [Fest], today: Int?) -> List<(Text, Reach)> {
  var history = List<(Text, Reach)>()
  for number, past in @past {
    if not past.is_a_festivals_own(fests, today) {
      history.push((past.name(number), past.event.reach))
    }
  }

  history
}

data Choice { number: Int, fest: Fest, section_number: Int, section: Section }

fn Choice.label(self) -> Text { "{@number}/{@section_number}" }

fn Choice.status(self) -> Status? {
  made = try @section.made
  if made.withdrawn_on is none { made.status } else { none }
}

fn Choice.stands(self) -> Bool { @status() is some(:submitted | :selected) }

fn Choice.rank(self) -> Int {
  match @status() {
    some(:selected) => 0
    some(:submitted) => 1
    else => 2
  }
}

fn Choice.areas(self) -> List<Region> { @fest.premieres + @section.premieres }

fn Choice.minds(self, reach: Reach) -> Bool { @areas().any(area => is_seen_in(reach, area)) }

fn Choice.is_spoiled(self, on: Int, reach: Reach) -> Bool {
  on <= @fest.opens + @fest.extra_days and @minds(reach)
}

fn Choice.is_spoiled_by(self, other: Choice) -> Bool {
  other.number != @number and other.fest.reaches.any(reach => @is_spoiled(other.fest.opens, reach))
}

fn Choice.reasons_against(self, movie: Movie, fests: [Fest], today: Int?) -> List<Text> {
  var reasons = List<Text>()
  if @section.limits is some(limits) { reasons += limits.broken_by(movie, @fest.ages_on) }
  for (name, reach) in movie.history(fests, today) {
    if @minds(reach) { reasons.push(name) }
  }

  for number, fest in fests {
    if number != @number and fest.has_screened(today) and fest.reaches.any(reach => @minds(reach)) {
      reasons.push("{number}")
    }
  }

  if @fest.sections.any(section => section.made?.status == :rejected) {
    reasons.push("turned_down")
  } else if @section.made?.withdrawn_on is some(on) {
    reasons.push("withdrawn {date(on)}")
  } else if @fest.phase(today) is not :open and not @stands() {
    reasons.push("entries_closed")
  }

  reasons
}

fn all_choices(fests: [Fest]) -> List<Choice> {
  var choices = List<Choice>()
  for number, fest in fests {
    for section_number, section in fest.sections {
      choices.push(Choice { number, fest, section_number, section })
    }
  }

  choices
}

// The choices that are taken, and each one that gives way to another festival's, with a line on
// why.
fn preferred(choices: [Choice]) -> (List<Choice>, List<(Choice, Text)>) {
  var chosen = List<Choice>(), passed_over = List<(Choice, Text)>()
  for choice in choices.sorted_by(choice => choice.rank()) {
    if chosen.any(other => other.number == choice.number) { continue }
    if chosen.first_where(other => other.is_spoiled_by(choice) or choice.is_spoiled_by(other))
        is some(rival) {
      relation = if rival.is_spoiled_by(choice) { "spoils" } else { "is spoiled by" }
      passed_over.push((choice, "{choice.label()} {relation} {rival.label()}"))
    } else {
      chosen.push(choice)
    }
  }

  (chosen, passed_over)
}

// `in_play` has the choices that are eligible or standing.
fn festival_clashes(in_play: [Choice], eligible: [Choice]) -> List<Text> {
  var clashes = List<Text>()
  for cause in in_play {
    for choice in eligible {
      if choice.is_spoiled_by(cause) {
        clashes.push_unique("{cause.number} spoils {choice.label()}")
      }
    }
  }

  clashes
}

fn vague_places(
  movie: Movie,
  fests: [Fest],
  today: Int?,
  in_play: [Choice],
  eligible: [Choice],
) -> Set<Text> {
  var reaches = movie.history(fests, today), found = Set<Text>()
  for number, event in movie.plans { reaches.push(("plan {number}", event.reach)) }
  for number, fest in fests {
    if fest.has_screened(today) or in_play.any(choice => choice.number == number) {
      for reach in fest.reaches { reaches.push(("{number}", reach)) }
    }
  }

  for (name, reach) in reaches {
    :cinema(place) = reach else continue
    for area in eligible.flat_map(choice => choice.areas()) {
      if place.meets(area) and not place.is_inside(area) {
        found.add("{name} in {place.title} or {area.title}")
      }
    }
  }

  found
}

// The rest turns the model's values into the library's, and compares the answers.

fn date(days: Int) -> Date {
  day("2026-12-30").plus_days(days) else panic("a season is short")
}

fn titles(regions: [Region]) -> List<Text> { regions.map(region => "{region.title}") }

fn job_names(jobs: [Job]) -> List<Text> { jobs.map(job => "{job.name}") }

fn running_time(seconds: Small) -> RunningTime { RunningTime { seconds: u32(seconds) } }

fn audience(reach: Reach) -> Audience {
  match reach {
    :cinema(place) => :screening(place.title)
    :posted => :online
    :posted_in(regions) => :online_in(titles(regions))
    :hidden => :private
  }
}

fn showing(name: Str, event: Event) -> Showing {
  Showing { name, date: date(event.day), audience: audience(event.reach) }
}

fn past_showings(past: [Past]) -> List<Showing> {
  List.filled_by(past.size, at => showing(past[at].name(at), past[at].event))
}

fn planned_showings(plans: [Event]) -> List<Showing> {
  List.filled_by(plans.size, at => showing("plan {at}", plans[at]))
}

fn maker(number: Int, child: Child) -> Maker {
  born = date(child.birthday).plus_months(-12 * child.turns) else panic("a child is young")
  Maker { name: "child {number}", born }
}

// They're listed backward, since nothing should depend on their order.
fn submissions(fests: [Fest]) -> List<Submission> {
  all_choices(fests).reversed().filter_map(choice => Submission {
    festival: "{choice.number}",
    category: "{choice.section_number}",
    status: try choice.section.made?.status,
    withdrawn_on: choice.section.made?.withdrawn_on.map(on => date(on)),
  })
}

fn film(movie: Movie, fests: [Fest]) -> Film {
  Film {
    title: "Snail",
    running_time: running_time(movie.seconds),
    makers: List.filled_by(movie.children.size, at => maker(at, movie.children[at])),
    adult_jobs: job_names(movie.jobs),
    past_showings: past_showings(movie.past),
    planned_showings: planned_showings(movie.plans),
    entries: submissions(fests),
  }
}

fn category(number: Int, section: Section) -> Category {
  open = Category { name: "{number}", premiere_in: titles(section.premieres) }
  limits = section.limits else return open
  Category {
    ..open,
    min_time: limits.seconds.low.map(running_time),
    max_time: limits.seconds.high.map(running_time),
    min_age: limits.ages.low,
    max_age: limits.ages.high,
    age_of: if limits.goes_by_oldest { :oldest_maker } else { :every_maker },
    adults_may_do: match limits.help {
      :welcome => :anything
      :just(jobs) => :only(job_names(jobs))
      :barring(jobs) => :anything_except(job_names(jobs))
    },
  }
}

fn festival(number: Int, fest: Fest) -> Festival {
  Festival {
    name: "{number}",
    deadline: fest.days_closed.map(days => date(fest.opens - days - 1)),
    first_day: date(fest.opens),
    last_day: date(fest.opens + fest.extra_days),
    audiences: fest.reaches.map(audience),
    ages_on: date(fest.ages_on),
    premiere_in: titles(fest.premieres),
    categories: List.filled_by(fest.sections.size, at => category(at, fest.sections[at])),
  }
}

fn label(entry: Entry) -> Text { "{entry.festival.name}/{entry.category.name}" }

fn reason(refusal: Refusal) -> Text {
  match refusal {
    :too_short(_) => "short"
    :too_long(_) => "long"
    :not_born(name) => "{name} unborn"
    :too_young(name, age, _) => "{name} young at {age}"
    :too_old(name, age, _) => "{name} old at {age}"
    :nobody_old_enough(_) => "all young"
    :adult_job(name) | :already_shown(name, _) => name
  }
}

fn reasons(verdict: Verdict) -> List<Text> {
  broken = verdict.refusals.map(reason)
  match verdict.barrier {
    none => broken
    some(:withdrawn(on)) => broken + ["withdrawn {on}"]
    some(barrier) => broken + ["{barrier.name}"]
  }
}

fn withdrawal(withdrawn: Withdrawal) -> Text {
  entry = withdrawn.entry
  obstacle(LeftOut { entry, obstacle: withdrawn.obstacle else return "{label(entry)} is refused" })
}

fn obstacle(left_out: LeftOut) -> Text {
  match left_out.obstacle {
    :would_spoil(rival) => "{label(left_out.entry)} spoils {label(rival)}"
    :spoiled_by(rival) => "{label(left_out.entry)} is spoiled by {label(rival)}"
  }
}

fn with_valid_withdrawal(made: Made, today: Int) -> Made {
  is_valid = made.status != :rejected and made.withdrawn_on is some(on) and on <= today
  if is_valid { made } else { Made { ..made, withdrawn_on: none } }
}

fn with_valid_entries(take fest: Fest, today: Int?) -> Fest {
  var has_one_left = false
  for edit section in fest.sections {
    made = section.made.take() else continue
    valid = with_valid_withdrawal(made, today else continue)
    if valid.withdrawn_on is none {
      if has_one_left { continue }
      has_one_left = true
    }

    section.made = valid
  }

  fest
}

// A deadline or an entry without today is refused, as is a past showing or a withdrawal after it,
// the withdrawal of a rejected entry, or a festival's second entry that isn't withdrawn. Other
// tests cover those, so here they're dropped.
fn compare(fests: [Fest], movie: Movie, today: Today? = none) {
  entered = fests.map(fest => with_valid_entries(fest, today))
  now = today
    else return compare_valid(entered.map(fest => Fest { ..fest, days_closed: none }), movie, none)
  compare_valid(
    entered,
    Movie { ..movie, past: movie.past.filter(past => past.event.day <= now) },
    now,
  )
}

fn compare_valid(fests: [Fest], movie: Movie, today: Int?) {
  festivals = List.filled_by(fests.size, at => festival(at, fests[at]))
  season = Season(sample_atlas(), job_names(Job.all), festivals)
  advice = season.advise_on(film(movie, fests), today.map(date))
  if today is none { expect season.advise(film(movie, fests)) == advice }

  expect advice.unconfirmed.map(begun => begun.name)
    == List
      .filled_by(fests.size, at => at)
      .filter(at => fests[at].has_screened(today) and not fests[at].screened(today).has(:selected))
      .map(at => "{at}")
  expect advice.overdue
    == planned_showings(movie.plans).filter(plan => today is some(now) and plan.date < date(now))

  choices = all_choices(fests).filter(choice => choice.fest.phase(today) is not :over)
  expect advice.verdicts.map(verdict => (label(verdict.entry), reasons(verdict)))
    == choices.map(choice => (choice.label(), choice.reasons_against(movie, fests, today)))

  eligible = choices.filter(choice => choice.reasons_against(movie, fests, today).is_empty())
  expect advice.eligible.map(label) == eligible.map(choice => choice.label())

  in_play = choices.filter(choice => eligible.has(choice) or choice.stands())
  expect festival_clashes(in_play, eligible) == advice.festival_risks.flat_map(risk => {
    risk.losses.map(loss => "{risk.festival.name} spoils {label(loss.entry)}")
  })

  expect Set.of(advice.doubts.map(doubt => "{doubt.showing} in {doubt.place} or {doubt.area}"))
    == vague_places(movie, fests, today, in_play, eligible)

  (chosen, passed_over) = preferred(eligible)
  expect advice.recommendation.entries.map(label) == chosen.map(choice => choice.label())
  expect advice.recommendation.left_out.map(obstacle) == passed_over.map(((_, line)) => line)

  actions = advice.actions
  standing = choices.filter(choice => choice.stands())
  expect actions.keep.map(kept => (label(kept.entry), some(kept.status)))
    == standing
      .filter(choice => chosen.has(choice))
      .map(choice => (choice.label(), choice.status()))
  expect actions.withdraw.map(withdrawal)
    == standing.filter(choice => not chosen.has(choice)).map(choice => {
      passed_over.first_where(((other, _)) => other == choice)?.1 else "{choice.label()} is refused"
    })

  expect actions.enter.map(label)
    == chosen.filter(choice => not choice.stands()).map(choice => choice.label())
  expect actions.leave_out.map(obstacle)
    == passed_over.filter(((choice, _)) => not choice.stands()).map(((_, line)) => line)

  expect advice.showing_risks.size == movie.plans.size and advice.timings.size == movie.plans.size
  for at, plan in movie.plans {
    first_day = if today is some(now) { max(plan.day, now) } else { plan.day }
    spoiled = eligible.filter(choice => choice.is_spoiled(first_day, plan.reach))
    expect advice.showing_risks[at].losses.map(loss => label(loss.entry))
      == spoiled.map(choice => choice.label())

    for on in plan.day..=8 {
      is_safe = on >= first_day and not chosen.any(choice => choice.is_spoiled(on, plan.reach))
      expect advice.timings[at].allows(date(on)) == is_safe
    }
  }
}

test "advice matches the model" (fests: Few<Fest>, movie: Movie) { compare(fests, movie) }

test "advice matches the model during the season" (fests: Few<Fest>, movie: Movie, today: Today) {
  compare(fests, movie, today)
}

fn without_limits(fests: [Fest]) -> List<Fest> {
  fests.map(fest => Fest {
    ..fest,
    sections: fest.sections.map(section => Section { ..section, limits: none }),
  })
}

// Above, a film is refused so often that few entries are left to clash.
test "advice matches the model when every category is open" (fests: Few<Fest>, movie: Movie) {
  compare(without_limits(fests), Movie { ..movie, past: [] })
}

test "advice matches the model during the season when no category has limits" (
  fests: Few<Fest>,
  movie: Movie,
  today: Today,
) {
  compare(without_limits(fests), Movie { ..movie, past: [] }, today)
}

// Above, a past showing seldom has both the name of a festival and one of its audiences.
test "advice matches the model when past showings look like a festival's own" (
  fests: OneToThree<Fest>,
  movie: Movie,
  today: Today,
  pick: Small,
) {
  past = movie.past.map(listed => {
    number = (listed.named_for else 0) % fests.size
    reaches = fests[number].reaches
    Past { event: Event { ..listed.event, reach: reaches[pick % reaches.size] }, named_for: number }
  })

  compare(without_limits(fests), Movie { ..movie, past }, today)
}

test "a verdict matches the model when a category has limits" (
  fest: Fest,
  limits: Limits,
  movie: Movie,
) {
  compare([Fest { ..fest, sections: [Section { premieres: [], limits }] }], movie)
}
