// A slip in the file must never hide a rule or a showing.

import json { Tree }
import ./festivals { Category }
import ./films { RunningTime }
import ./report

const every_field: Str = embed "fixtures/every_field.json"

// Gives the field at a path such as films.0.title a new value, or removes it.
fn change(edit tree: Tree, path: [Str], value: Tree?) {
  if edit tree is :list(items) {
    change(edit items[path[0].to_int() else panic("a list has numbers")], path[1..], value)
  } else if path.size > 1 {
    _ = tree.edit_at(path[..1], inner => change(edit inner, path[1..], value))
  } else {
    expect tree.remove(path[0]) is not none
    if value is some(new) { _ = tree.put(path[0], new) }
  }
}

fn read_with(path: Str, value: Tree?) -> Club {
  var tree = json.parse(every_field).tree()
  change(edit tree, path.split('.').list(), value)
  Club.read(tree.json())
}

fn is_accepted(source: Str) -> Bool {
  _ = report.for_club(Club.read(source)) catch _ { return false }
  true
}

test "a field that the README doesn't mark as optional can't be left out or null" {
  path = each(
    "places",
    "places.0.name",
    "jobs",
    "festivals",
    "festivals.0.name",
    "festivals.0.first_day",
    "festivals.0.last_day",
    "festivals.0.audiences",
    "festivals.0.ages_on",
    "festivals.0.categories",
    "festivals.0.categories.0.name",
    "films",
    "films.0.title",
    "films.0.running_time",
    "films.0.makers",
    "films.0.makers.0.name",
    "films.0.makers.0.born",
    "films.0.adult_jobs",
    "films.0.past_showings",
    "films.0.past_showings.0.name",
    "films.0.past_showings.0.date",
    "films.0.past_showings.0.audience",
    "films.0.entries.0.festival",
    "films.0.entries.0.category",
    "films.0.entries.0.status",
  )
  field = path.cut_last('.').1 else path
  expect read_with(path, none) fails Malformed { message }
    and message.ends_with("{field}\": is needed")
  expect read_with(path, :null) fails Malformed { message } and message.contains("{field}\": ")
}

test "a list that a rule has to look through can't be empty" {
  path = each("festivals.0.audiences", "festivals.0.categories", "films.0.makers")
  expect read_with(path, :list([])) fails Malformed { message }
    and message.contains("needs at least one")
}

test "each of a category's rules is read, and one that's left out doesn't apply" {
  categories = Club.read(every_field).festivals[0].categories
  expect categories[0] == Category {
    name: "Teens",
    min_time: RunningTime { seconds: 60 },
    max_time: RunningTime { seconds: 300 },
    min_age: 12,
    max_age: 17,
    age_of: :oldest_maker,
    adults_may_do: :only(["music"]),
    premiere_in: ["World"],
  }

  expect json.decode_strict<Category>(`{"name": "Open"}`) == Category {
    name: "Open",
    min_time: none,
    max_time: none,
    min_age: none,
    max_age: none,
    age_of: :every_maker,
    adults_may_do: :anything,
    premiere_in: [],
  }
}

test "a rule can't be given twice" {
  twice = every_field.replace(`"max_age": 17`, `"max_age": 13, "max_age": 17`)
  expect Club.read(twice) fails Malformed { message } and message.contains("max_age")
}

test "a slip in any word of the file is refused, unless the word is just a label" {
  labels = ["Teens", "Solo", "Snail", "Ada", "Preview", "Link"]

  // The odd pieces are the ones that were inside quotes.
  var pieces: List<Text> = every_field.split('"').map(piece => "{piece}")
  at = 2 * each(0..pieces.size / 2) + 1
  is_label = labels.has(pieces[at])
  pieces[at] += "x"
  expect is_accepted(pieces.join(`"`)) == is_label
}
