// Compares a Season's advice with a slow model on small, crowded seasons. The model is written from
// the rules in NOTES.md and calls none of the library. It treats a region as a set of towns.

import time { Date }
import ./festivals { Category, Entry, Festival }
import ./films { Film, Maker }
import ./samples { day, sample_atlas, sample_film }
import ./season { Season }
import ./showings { Audience, Showing }

type Town = bristol | london | belfast | chicago

table Region | title: Str | towns: [Town] {
  world      | "World"    | [:bristol, :london, :belfast, :chicago]
  uk         | "UK"       | [:bristol, :london, :belfast]
  england    | "England"  | [:bristol, :london]
  ireland    | "Ireland"  | [:belfast]
  london     | "London"   | [:london]
  chicago    | "Chicago"  | [:chicago]
}

type Reach = cinema(Town) | posted | posted_in(Region) | hidden
type Small = Int where 0 <= it <= 3
type Few<T> = List<T> where it.size <= 6

// Days count from the start of a short season, in which the only maker turns 12 on day 2.
data Event { day: Small, reach: Reach }
data Section { premiere: Region?, is_under_12: Bool }

data Fest {
  opens: Event,
  extra_days: Small,
  ages_on: Small,
  premiere: Region?,
  sections: [Section; 2],
}

fn is_seen_in(reach: Reach, area: Region?) -> Bool {
  region = area else return false
  match reach {
    :cinema(town) => region.towns.has(town)
    :posted => true
    :posted_in(allowed) => allowed.towns.any(town => region.towns.has(town))
    :hidden => false
  }
}

data Choice { number: Int, fest: Fest, section_number: Int, section: Section }

fn Choice.label(self) -> Text { "{@number}/{@section_number}" }

fn Choice.last_day(self) -> Int { @fest.opens.day + @fest.extra_days }

fn Choice.minds(self, reach: Reach) -> Bool {
  is_seen_in(reach, @fest.premiere) or is_seen_in(reach, @section.premiere)
}

fn Choice.is_spoiled(self, on: Int, reach: Reach) -> Bool { on <= @last_day() and @minds(reach) }

fn eligible_choices(fests: [Fest], past: Event?) -> List<Choice> {
  var choices = List<Choice>()
  for number, fest in fests {
    for section_number, section in fest.sections {
      choice = Choice { number, fest, section_number, section }
      is_too_old = section.is_under_12 and fest.ages_on >= 2
      is_used_up = past is some(event) and choice.minds(event.reach)
      if not is_too_old and not is_used_up { choices.push(choice) }
    }
  }

  choices
}

fn preferred(choices: [Choice]) -> List<Choice> {
  var chosen = List<Choice>()
  for choice in choices {
    fits = chosen.all(other => {
      other.number != choice.number
        and not other.is_spoiled(choice.fest.opens.day, choice.fest.opens.reach)
        and not choice.is_spoiled(other.fest.opens.day, other.fest.opens.reach)
    })

    if fits { chosen.push(choice) }
  }

  chosen
}

// The rest turns the model's values into the library's, and compares the answers.

fn date(days: Int) -> Date {
  day("2026-12-30").plus_days(days) else panic("a season is short")
}

fn audience(reach: Reach) -> Audience {
  match reach {
    :cinema(town) => :screening("{town.name[..1].upper_ascii()}{town.name[1..]}")
    :posted => :online
    :posted_in(region) => :online_in([region.title])
    :hidden => :private
  }
}

fn areas(premiere: Region?) -> List<Text> {
  if premiere is some(region) { [region.title] } else { [] }
}

fn showing(event: Event) -> Showing {
  Showing { name: "Gala", date: date(event.day), audience: audience(event.reach) }
}

fn category(number: Int, section: Section) -> Category {
  max_age: festivals.Age? = if section.is_under_12 { 11 } else { none }
  Category { name: "{number}", max_age, premiere_in: areas(section.premiere) }
}

fn festival(number: Int, fest: Fest) -> Festival {
  Festival {
    name: "{number}",
    first_day: date(fest.opens.day),
    last_day: date(fest.opens.day + fest.extra_days),
    audiences: [audience(fest.opens.reach)],
    ages_on: date(fest.ages_on),
    premiere_in: areas(fest.premiere),
    categories: [category(0, fest.sections[0]), category(1, fest.sections[1])],
  }
}

fn label(entry: Entry) -> Text { "{entry.festival.name}/{entry.category.name}" }

test "advice matches the model" (fests: Few<Fest>, past: Event?, plan: Event) {
  film = Film {
    ..sample_film(),
    makers: [Maker { name: "Ada", born: day("2015-01-01") }],
    past_showings: if past is some(event) { [showing(event)] } else { [] },
    planned_showings: [showing(plan)],
  }

  season =
    Season(sample_atlas(), ["editing"], List.filled_by(fests.size, at => festival(at, fests[at])))
  advice = season.advise(film)

  eligible = eligible_choices(fests, past)
  expect advice.eligible.map(label) == eligible.map(choice => choice.label())
  expect advice.showing_risks[0].losses.map(loss => label(loss.entry))
    == eligible
      .filter(choice => choice.is_spoiled(plan.day, plan.reach))
      .map(choice => choice.label())

  var clashes = List<Text>()
  for number, fest in fests {
    if not eligible.any(choice => choice.number == number) { continue }
    for choice in eligible {
      if choice.number != number and choice.is_spoiled(fest.opens.day, fest.opens.reach) {
        clashes.push("{number} spoils {choice.label()}")
      }
    }
  }

  expect clashes == advice.festival_risks.flat_map(risk => {
    risk.losses.map(loss => "{risk.festival.name} spoils {label(loss.entry)}")
  })

  chosen = preferred(eligible)
  expect advice.recommendation.entries.map(label) == chosen.map(choice => choice.label())

  passed_over = eligible.filter(choice => {
    not chosen.any(
      other => other.number == choice.number and other.section_number <= choice.section_number
    )
  })

  expect advice.recommendation.left_out.map(left_out => label(left_out.entry))
    == passed_over.map(choice => choice.label())

  for on in plan.day..=8 {
    is_safe = not chosen.any(choice => choice.is_spoiled(on, plan.reach))
    expect advice.timings[0].allows(date(on)) == is_safe
  }
}
