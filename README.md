# Film festival eligibility

This program helps a teacher to enter a club's films in youth festivals. Many festivals want a
*premiere*, which means that the film has never been shown publicly in some area, so one screening
or online posting can spoil an entry somewhere else. You describe the festivals and the films in one
file. The program tells you which categories each film is eligible for, which entries can all go
ahead together, and which planned showings should wait. It's a library with a small command.

## Running it
Build the command, and give it a file:

    stet build
    tmp/main examples/small_club.json

Here is that file. Today is 10 February, London has selected the film, and the teacher withdrew it
from Leeds on 1 February.

```json
{
  "today": "2027-02-10",
  "places": [
    {"name": "UK"},
    {"name": "London", "within": ["UK"]},
    {"name": "Leeds", "within": ["UK"]}
  ],
  "jobs": ["animation", "editing"],
  "festivals": [
    {"name": "London Young Reels", "first_day": "2027-05-14", "last_day": "2027-05-16",
     "audiences": [{"screening": "London"}], "ages_on": "2027-01-01", "premiere_in": ["UK"],
     "categories": [{"name": "Under 12s", "max_age": 11, "adults_may_do": {"only": ["editing"]}}]},
    {"name": "Leeds Clay Day", "first_day": "2027-03-20", "last_day": "2027-03-20",
     "audiences": [{"screening": "Leeds"}], "ages_on": "2026-08-31",
     "categories": [{"name": "Primary", "max_time": "5:00"}]},
    {"name": "Web Shorts", "deadline": "2027-06-30",
     "first_day": "2027-09-01", "last_day": "2027-09-30",
     "audiences": ["online"], "ages_on": "2027-09-01", "categories": [{"name": "Open"}]}
  ],
  "films": [
    {
      "title": "The Snail Race",
      "running_time": "4:30",
      "makers": [{"name": "Ada", "born": "2015-06-15"}],
      "adult_jobs": ["editing"],
      "past_showings": [],
      "planned_showings": [{"name": "Video site", "date": "2027-04-01", "audience": "online"}],
      "entries": [
        {"festival": "London Young Reels", "category": "Under 12s", "status": "selected"},
        {"festival": "Leeds Clay Day", "category": "Primary", "status": "submitted",
         "withdrawn_on": "2027-02-01"}
      ]
    }
  ]
}
```

The command prints this report:

```
== The Snail Race (4:30) ==

Categories:
  yes  London Young Reels / Under 12s
  no   Leeds Clay Day / Primary
         it was withdrawn on 2027-02-01
  yes  Web Shorts / Open

Clashes:
  Video site on 2027-04-01 would spoil
    London Young Reels / Under 12s, which needs the UK premiere and ends on 2027-05-16

Keep:
  2027-05-14  London Young Reels / Under 12s (selected)

Enter:
  2027-09-01  Web Shorts / Open (by 2027-06-30)

Planned showings:
  Video site should wait until after London Young Reels ends on 2027-05-16
```

examples/club.json is a larger example, from before any entries were made, and examples/club.txt is
its report.

With no file, the command reads standard input. It exits with 1 for a mistake in the file, 2 for a
wrong option or a file that can't be read, and 3 if the report couldn't be written.

## The file
Start from a copy of either example. The file has four lists, and it may also give the date as
`today`. A field that's marked with ? here can be left out.

| List | Each item has |
|-|-|
| `places` | `name`, and `within`?, the regions that it's wholly inside. `World` is built in |
| `jobs` | just the name of a job that an adult might do |
| `festivals` | `name`, `deadline`? (its last day for entries), `first_day`, `last_day`, `audiences` (how it shows films), `ages_on` (its reference date), `premiere_in`?, `categories` |
| `films` | `title`, `running_time`, `makers` (each with `name` and `born`), `adult_jobs`, `past_showings`, `planned_showings`?, `entries`? |

- **List festivals, and their categories, with your favourite first.** When two clash, the one
  that's listed first is recommended, unless you've already entered the other.
- **List each place within every region that a festival cares about.** The program knows no
  geography, and won't warn you. Leeds isn't in England unless the file says so.
- A category has a `name`, and any of these. Limits include their own value.
  - `min_time`, `max_time`, `min_age` and `max_age`
  - `age_of`, which says whose age counts: `"every_maker"` (the default) or `"oldest_maker"`
  - `adults_may_do`: `"anything"` (the default), `{"only": [jobs]}` or `{"anything_except": [jobs]}`
  - `premiere_in`, which adds to the festival's own
- `premiere_in` lists the areas where the film must never have been shown publicly.
- A showing has a `name`, a `date` and an `audience`. An audience is `{"screening": "Bristol"}`,
  `"online"`, `{"online_in": ["UK"]}` or `"private"`.
- An entry has a `festival`, a `category` and a `status`: `"submitted"`, `"selected"` or
  `"rejected"`, and `withdrawn_on`?, a date. A film can have one in each category, and at each
  festival at most one without `withdrawn_on`.
- A deadline or an entry needs `today`. A deadline has to be before `first_day`, and a past showing
  or a withdrawal can't be after `today`. A rejected entry can't be withdrawn.
- Dates are written `"2027-05-14"`, and running times `"4:30"` or `"1:04:30"`.
- A place, a job, or an entry's festival or category has to be spelled exactly as in its list.

## Through the season
Set `today` each time, since no clock is read. Without it, no festival is ever closed or over.

- A festival has *begun* from its first day on. It's *closed* after its deadline, or once begun.
  It's *over* after its last day, and is then no longer listed.
- Submitted and selected entries are *standing*, until they're withdrawn. A festival is taken to
  have shown any film that had a standing entry as it began, which uses up premieres at every other
  festival. So **keep it in the file, with its entries, even when it's over.**
- **When you withdraw an entry, give the date as `withdrawn_on`, and don't delete it.** Leave its
  `status` as it was. Its category is then a "no", and the festival's others are judged as if you
  had no entry there. To enter one of those, **add the new entry and keep the withdrawn one.**
- An entry that's withdrawn before the festival's first day uses up no premieres. From that day on,
  the film counts as shown there anyway.
- Each festival that's taken to have shown the film is listed under `Bring up to date`, unless an
  entry that was standing as it began is selected. **To clear that line, mark the entry selected**
  or, if the film was never shown, rejected with no `withdrawn_on`. Only one entry at a festival can
  be rejected, so if two were standing as it began, reject one and delete the other.
- You needn't add a festival's own screening to `past_showings`. If you do, it changes nothing, so
  long as the festival is taken to have shown the film, and the showing has **the festival's exact
  name, one of its `audiences` as written, and a date from its first day to its last.** Any other
  past showing counts as a separate one, even against that festival.
- A festival that rejected the film is a "no". So is a closed one, except in the category of a
  standing entry.
- A festival may excuse a film from its rules. So one with a standing entry is under `Clashes` and
  `Give a more exact place` even if the film is eligible for nothing there.
- The *order of choosing* is selected entries, then submitted ones, then new ones, each in the
  file's order. One that comes earlier wins, even if it costs two later ones.
- When a planned showing has happened, move it to `past_showings`. One that's dated before `today`
  is taken not to have happened, and to be planned for `today`.

Two limits are easy to run into:
- **List each year's festival under its own name,** such as "Leeds Clay Day 2028". If you give last
  year's festival new dates instead, the program forgets that it showed the film.
- **Settle a clash before the first day.** Once two clashing festivals have begun together, each is
  taken to have shown the film, so both can be under `Withdraw`.

## The report
Each film has these sections, and one with nothing to say is left out.

| Section | What it lists |
|-|-|
| `Bring up to date` | Festivals that are taken to have shown the film but haven't selected it, and planned showings whose day has gone by |
| `Give a more exact place` | Screenings whose place is only partly in an area whose premiere an eligible category needs |
| `Categories` | A "yes" or a "no" for each category, in the file's order, with the reasons for a "no" |
| `Clashes` | The eligible categories that each planned showing or festival would spoil |
| `Withdraw` | Standing entries that the film isn't eligible for, or that clash with one that's kept. Once you've withdrawn one, give it a `withdrawn_on` |
| `Keep` | The other standing entries, until their festivals are over. Showings wait for these too |
| `Enter` | New entries, with their deadlines |
| `Leave out` | Eligible categories that you shouldn't enter, each with the entry that it clashes with. One isn't listed if an earlier choice took its festival |
| `Planned showings` | Whether each can go ahead, or which festival it should wait for |

NOTES.md has the finer points, such as festivals that overlap.

## The library
In another project, run `stet add DIR club/eligibility`, where DIR is this folder, and then write
`import club/eligibility`.

`Season(Atlas(places), jobs, festivals).advise_on(film, today)` checks the names and dates, and
returns an `Advice`, which has all that the report prints, as data. eligibility.stet lists the
types, and examples/mid_season.stet is a whole program. The library reads no files and no clock.

- Use `advice.actions` for what to withdraw, keep, enter and leave out. `advice.recommendation` is
  the same choice without regard to what you've entered, so its `entries` has the kept entries and
  the new ones together, and its `left_out` includes those to withdraw for a clash.
- An `Entry` is a category of a festival, and an entry that you've made is a `Submission`. A
  `Withdrawal` is advice to withdraw, and you record one in the submission's `withdrawn_on`.
- Ask `verdict.is_eligible()` whether a category is a "yes". A closed festival, a rejection or a
  withdrawal is the verdict's `barrier`, and isn't among its `refusals`.
- `advise(film)` gives the same advice with no date, as in examples/what_if.stet. It fails only for
  a wrong name, and panics if it's given a deadline or an entry.

## What's proved and what's tested
You can rely on these, since they're proved of the library's advice for every season and film.

- **Following the advice loses no premiere.** No entry to keep or to enter is spoiled by another of
  them, by another festival that has shown the film, by a past showing that isn't its festival's
  own, or by a planned showing that waits as it's told. None is told to wait longer than it has to.
- **A "yes" means that the film meets every rule** on running time, adults' jobs, premieres, and
  ages on that festival's own date. A "no" gives each broken rule truly, or else the festival has
  closed or rejected the film, or you've withdrawn from that category.
- **You're warned of every clash** that would spoil an eligible category, whether it comes from a
  planned showing or from a festival that has a standing entry or could take one. You're also told
  when a screening's place is too vague to be sure, or when a festival is only taken to have shown
  the film.
- **Your entries are respected.** Until its festival is over, a standing entry is listed to keep or
  to withdraw, and it never gives way to a new one. You're never told to enter a festival that has
  closed or rejected the film, or to do anything about a category that you've withdrawn from.
- **Nothing is passed over without cause.** An eligible category gives way only to a recommended one
  that's ahead of it in the order of choosing, and that clashes with it or is at the same festival.
- **A misspelled place, job, festival or category is refused** wherever the file refers to one.

src/safety.stet leads from each rule in NOTES.md to the claims and proofs that keep it.

The proofs stop here:
- They know only what's in the file. A vague screening is taken to be outside the area that you're
  asked about, and two regions overlap only if a place is listed in both. If you delete a withdrawn
  entry, you can be told to enter that category again.
- They're about calls that return. That the program doesn't crash or hang is only tested.
- They cover the advice from `Season.advise_on` and `advise`. The modules beneath it take names on
  trust.

Some rules are checked at run time instead, whenever such a value is read or made. A festival can't
end before it starts, and its deadline has to be before it starts. No minimum can be above its
maximum, no age limit below 0, and no rejected entry withdrawn. There has to be at least one maker,
audience, category and region for a restricted posting. A file that breaks one of those is refused,
and a program that builds such a value panics.

These are only tested:
- The file is read rightly, and a misspelled field or a missing required one is refused. An optional
  one that you forget, such as `premiere_in` or `within`, goes unnoticed.
- The report matches the advice, in the right words and the right order.
- A good list of places is accepted, one with a repeated name isn't, and an error blames the right
  name.
- The order of choosing rightly tells a selected entry from a submitted one.
- A festival is no longer listed from the day after its last. A category that's shut by a closing or
  a rejection is marked "no", and not merely left unentered.
- The reasons for a "no" come in order. A festival is blamed only once for a category, and is listed
  only once to bring up to date.
- A planned showing whose day has gone by is listed there too, and is moved to today.
- Another project can add the library and call it.

The tests also compare the advice with a slow model, on generated seasons.

## Speed
A film takes under a second against 2,000 festivals in 2,000 towns, even with an entry at each. If
they all want the same premiere, listing the clashes takes up to about 2 seconds and over 1 GB of
memory. A list of 200,000 towns and their counties, in any order, adds about half a second and
200 MB. Nesting costs far more: a chain of 500 regions, each within the next, takes a second, and
one of 1,000 takes over ten.
