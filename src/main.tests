// These tests run the real main on a simulated machine.
import server/scenarios { CommandResult, run_command, start_command }

const example: Str = embed "../examples/club.json"
const example_report: Str = embed "../examples/club.txt"
const small_example: Str = embed "../examples/small_club.json"
const readme: Str = embed "../README.md"

fn with_tool(scene: fn()) {
  scenarios.run(main, autostart: false, files: [("club.json", example)], scene)
}

// Runs the command on the example, with one piece of its text replaced.
fn run_edited(from: Str, to: Str) -> CommandResult {
  expect example.contains(from)
  run_command("", input: example.replace(from, to))
}

// Runs the command on the example, with these entries for Moon Cheese. Both arguments are JSON.
fn run_with_entries(entries: [Text], today: Str = `"2027-01-09"`) -> CommandResult {
  input = example
    .replace(`"places"`, "\"today\": {today}, \"places\"")
    .replace(`"Moon Cheese",`, "\"Moon Cheese\", \"entries\": [{entries.join(", ")}],")
  run_command("", input)
}

// An entry as it's written in the file.
fn entry(festival: Str, category: Str, status: Str, withdrawn_on: Str? = none) -> Text {
  var fields =
    "\"festival\": \"{festival}\", \"category\": \"{category}\", \"status\": \"{status}\""
  if withdrawn_on is some(date) { fields += ", \"withdrawn_on\": \"{date}\"" }
  "\{{fields}}"
}

fn refused(message: Str) -> CommandResult {
  CommandResult { exit_code: 1, stderr: "eligibility: {message}\n" }
}

test "the example, from a file or from standard input" with scenarios {
  with_tool(() => {
    expect run_command("club.json") == CommandResult { stdout: example_report }
    expect run_command("", input: example) == CommandResult { stdout: example_report }
  })
}

test "README.md shows the small example and its report in full" with scenarios {
  with_tool(() => {
    expect readme.contains("```json\n{small_example}```\n")

    printed = run_command("", input: small_example).stdout
    expect readme.contains("prints this report:\n\n```\n{printed}```\n")
  })
}

test "a mistake in the file is named, and nothing is advised" with scenarios {
  with_tool(() => {
    expect run_edited(`"premiere_in": ["UK"]`, `"premier_in": ["UK"]`) == refused(
      `"festivals[0]": line 17: premier_in isn't allowed here. Did you mean premiere_in?`
    )
    expect run_edited(`"4:30"`, `"4.5"`)
      == refused(`line 48: "films[0].running_time": must be minutes and seconds, such as "4:30"`)
    expect run_edited("2027-05-16", "2027-05-13")
      == refused(`line 12: "festivals[0]": last_day is before first_day`)
    expect run_edited(`"max_age": 17`, `"max_age": 7`)
      == refused(`line 21: "festivals[0].categories[1]": min_age is above max_age`)
    expect run_edited(`"10:00"`, `"0:59"`)
      == refused(`line 41: "festivals[2].categories[1]": min_time is above max_time`)
    expect run_edited(`"adult_jobs": ["music"],`, "")
      == refused(`line 58: "films[1].adult_jobs": is needed`)
    expect run_edited(`"Europe"},`, `"Europa"},`)
      == refused(`"UK" is within "Europe", which isn't in the list of places`)
    expect run_edited(
      `05", "audience": {"screening": "Bristol"`,
      `05", "audience": {"screening": "Bristl"`,
    ) == refused(`Moon Cheese: "Bristl" isn't in the list of places`)
  })
}

test "a wrong or repeated name is explained, and nothing is advised" with scenarios {
  with_tool(() => {
    expect run_edited(`["animation"]`, `["animating"]`)
      == refused(`Leeds Clay Day: "animating" isn't in the list of jobs`)
    expect run_edited("Leeds Clay Day", "zagreb junior")
      == refused(`there's already a festival called "Zagreb Junior"`)
    expect run_edited(`"name": "Leeds",`, `"name": "london",`)
      == refused(`there's already a place called "london"`)
    expect run_edited(`"name": "Europe"`, `"name": "Europe", "within": ["UK"]`)
      == refused(`the regions around "Europe" contain each other in a circle`)
  })
}

test "a circle of regions is blamed on the first place that's in it or within it" with scenarios {
  circle = `{"name": "Bath", "within": ["Somerset"]}, {"name": "Somerset", "within": ["Wessex"]}, `
    + `{"name": "Wessex", "within": ["Somerset"]},`
  with_tool(() => {
    expect run_edited(`{"name": "Europe"},`, `{"name": "Europe"}, ` + circle)
      == refused(`the regions around "Bath" contain each other in a circle`)
  })
}

test "a deadline has to be before the first day, and needs today even with no films"
    with scenarios {
  with_tool(() => {
    first_day = `"first_day": "2027-05-14"`
    for late in ["2027-05-14", "2027-05-15"] {
      expect run_edited(first_day, "\"deadline\": \"{late}\", {first_day}")
        == refused(`line 12: "festivals[0]": deadline isn't before first_day`)
    }

    undated = example.replace(first_day, `"deadline": "2027-05-13", ` + first_day)
    for input in [undated, undated.cut_text(`"films"`).0 + `"films": []}`] {
      expect run_command("", input)
        == refused(`London Young Reels: a deadline needs "today" to be given`)
    }
  })
}

test "a past showing can be dated today, but no later" with scenarios {
  with_tool(() => {
    expect run_edited(`"places"`, `"today": "2026-12-11", "places"`).exit_code == 0
    expect run_edited(`"places"`, `"today": "2026-12-10", "places"`)
      == refused(`The Snail Race: "Class preview" is a past showing, but 2026-12-11 is after today`)
  })
}

test "a mistake in an entry is named, whatever its status" with scenarios {
  status = each("submitted", "selected", "rejected")
  with_tool(() => {
    leeds = entry("Leeds Clay Day", "Primary", status)
    expect run_with_entries([leeds]).exit_code == 0
    expect run_with_entries([], today: "null") == CommandResult { stdout: example_report }
    expect run_with_entries([leeds], today: "null")
      == refused(`Moon Cheese: an entry needs "today" to be given`)
    expect run_with_entries([leeds, entry("zagreb junior", "Panorama", status)])
      == refused(`Moon Cheese: "zagreb junior" isn't in the list of festivals`)
    expect run_with_entries([leeds, entry("Zagreb Junior", "Primary", status)])
      == refused(`Moon Cheese: "Primary" isn't a category of Zagreb Junior`)
    expect run_with_entries([
      entry("Zagreb Junior", "First Look", status),
      leeds,
      entry("Zagreb Junior", "Panorama", "submitted"),
    ]) == refused(`Moon Cheese: there's already an entry at Zagreb Junior`)
  })
}

test "a withdrawal can be dated today but no later, and can't be of a rejected entry"
    with scenarios {
  status = each("submitted", "selected")
  with_tool(() => {
    today = entry("Leeds Clay Day", "Primary", status, withdrawn_on: "2027-01-09")
    expect run_with_entries([today]).stdout.contains("withdrawn on 2027-01-09\n")

    tomorrow = entry("Leeds Clay Day", "Primary", status, withdrawn_on: "2027-01-10")
    expect run_with_entries([tomorrow]) == refused(
      "Moon Cheese: the entry at Leeds Clay Day has withdrawn_on 2027-01-10, which is after today"
    )

    rejected = entry("Leeds Clay Day", "Primary", "rejected", withdrawn_on: "2027-01-09")
    expect run_with_entries([rejected])
      == refused(`line 59: "films[1].entries[0]": a rejected entry can't have withdrawn_on`)
  })
}

test "the report asks about a vague place" with scenarios {
  with_tool(() => {
    printed = run_edited(`"screening": "Leeds"`, `"screening": "Europe"`).stdout
    expect printed.contains(
      "Leeds Clay Day is somewhere in Europe, and is taken to be outside UK\n"
    )
  })
}

test "a name can't put control characters in the report" with scenarios {
  with_tool(() => {
    expect run_edited("Moon Cheese", `Moon\nCheese`).stdout.contains("Moon\u{FFFD}Cheese")
  })
}

test "a missing file, and help" with scenarios {
  with_tool(() => {
    expect run_command("x")
      == CommandResult { exit_code: 2, stderr: "eligibility: \"x\": no such file or folder\n" }
    expect run_command("--help").stdout.contains("usage")
  })
}

test "damaged input is advised on or refused, without a panic" (position: u16, new_byte: u8?) {
  var input = copy example.bytes
  index = Int(position) % input.size
  if new_byte is some(byte) { input[index] = byte } else { input.truncate(index) }
  _ = report.for_club(Club.read(input)) catch _ { "" }
}

test "a reader that goes away ends the tool with 141" with scenarios {
  with_tool(() => {
    process = start_command("club.json")
    process.close_output()
    expect process.wait_for_exit(1m) == 141
  })
}
