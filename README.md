# Film festival eligibility

Checks a children's film against festivals' rules. It finds the categories that the film is
eligible for, shows which screenings, postings and festivals would spoil a premiere somewhere else,
recommends entries that can all go ahead, and says which planned showings should wait.

    stet build
    tmp/main examples/club.json

Part of what that prints (examples/club.txt has all of it):

    Enter:
      2027-05-14  London Young Reels / Under 12s
      2027-09-08  Zagreb Junior / Panorama

    Leave out:
      Leeds Clay Day / Primary, which would spoil London Young Reels / Under 12s
      Zagreb Junior / First Look, which London Young Reels would spoil

    Planned showings:
      Parents' link can go ahead on 2027-01-20
      Library evening should wait until after London Young Reels ends on 2027-05-16
      Video site should wait until after Zagreb Junior ends on 2027-09-12

With no file, it reads standard input. It exits with 1 for a mistake in the file, 2 for a wrong
option or a file that can't be read, and 3 if the report couldn't be written.

## The file
Start from a copy of examples/club.json. It has four lists. Fields marked ? can be left out.

| List | Each item has |
|-|-|
| `places` | `name`, and `within`?, the regions that it's wholly inside. `World` is built in |
| `jobs` | just the name of a job that an adult might do |
| `festivals` | `name`, `first_day`, `last_day`, `audiences` (how it shows films), `ages_on` (its reference date), `premiere_in`?, `categories` |
| `films` | `title`, `running_time`, `makers` (each with `name` and `born`), `adult_jobs`, `past_showings`, `planned_showings`? |

- **List festivals, and their categories, with your favourite first.** When two clash, the one
  that's listed first is recommended.
- **Keep the file up to date,** since the program doesn't know today's date or what you've entered.
  - Move a festival that you've entered to the top, and keep it until its last day has passed, even
    if entries have closed. Once it's out of the file, no showing is told to wait for it.
  - Take out one that's over, or that closed before you entered.
  - When a festival or a planned showing has shown the film, move that to `past_showings`.
- **List each place within every region that a festival cares about.** The program knows no
  geography, and won't warn you. Leeds isn't in England unless the file says so.
- A category has a `name`, and any of these. Limits include their own value.
  - `min_time`, `max_time`, `min_age` and `max_age`
  - `age_of`: `"every_maker"` (the default) or `"oldest_maker"`
  - `adults_may_do`: `"anything"` (the default), `{"only": [jobs]}` or `{"anything_except": [jobs]}`
  - `premiere_in`, which adds to the festival's own
- `premiere_in` lists the areas where the film must never have been shown publicly.
- A showing has a `name`, a `date` and an `audience`. An audience is `{"screening": "Bristol"}`,
  `"online"`, `{"online_in": ["UK"]}` or `"private"`.
- Dates are written `"2027-05-14"`, and running times `"4:30"` or `"1:04:30"`.
- A place or a job has to be spelled exactly as in its list.

NOTES.md has the finer points, such as festivals that overlap.

## The library
In another project, run `stet add DIR club/eligibility`, where DIR is this folder, and then write
`import club/eligibility`.

`Season(Atlas(places), jobs, festivals).advise(film)` checks the names and returns an `Advice`,
which has all that the report prints, as data. eligibility.stet lists the types, and
examples/what_if.stet is a whole program. The library reads no files and no clock.

## What's proved and what's tested
Proved, about the library's `Atlas`, `Season` and `Advice`:
- **Names.** A season or a film is refused exactly when it mentions a place or a job that isn't
  listed, or repeats the name of a job, a festival or one festival's category. A list of places is
  refused if a region in it isn't listed, or if regions contain each other in a circle.
- **Places.** An atlas has the listed places, the world and no others. A place is in itself, the
  world and whatever contains a region that it's listed within, and in nothing else. A screening
  counts in just those regions, an unrestricted posting everywhere, a restricted one in each area
  that shares a listed place with its regions, and a private showing nowhere.
- **Verdicts.** Each festival's own categories get a verdict, in the file's order. It's "eligible"
  exactly when the film meets the rules on running time, adults' jobs, premieres, and ages on that
  festival's reference date. Every broken rule is given, and each reason is true, with the right
  names, ages and limits. A past showing is blamed for one of the premieres that it used up.
- **Clashes.** Each planned showing, and each festival that the film could enter, is listed with
  exactly the eligible entries that it would spoil, and no other festival is. The area that's named
  is one whose premiere the entry needs, and in which that showing counts.
- **Entries.** Recommended entries are eligible, are at different festivals, and never disqualify
  each other. There's at least one if any category is open. An eligible entry is passed over only
  for a recommended one that comes before it in the file, and clashes with it or is at the same
  festival. Unless an earlier category of its festival was taken, it's listed as left out, with a
  recommended entry and a true account of which would spoil the other.
- **Waiting.** A planned showing that waits as advised spoils no recommended entry, and would spoil
  one on each day that it's told to wait. The entry that it waits for is a recommended one.
- **Vague places.** A more exact place is asked for exactly when a screening's place is partly, and
  not wholly, in an area whose premiere an eligible entry needs. That covers past showings, planned
  ones, and the festivals that the film could enter.
- **Following the advice loses no premiere** to a past showing, a planned one or another
  recommended festival. src/safety.stet says that apart from the rules above.

Where the proofs stop:
- They're about calls that return. That the program doesn't crash or hang is only tested.
- They know only what's in the file. A vague screening is taken to be outside the area that you're
  asked about, and two regions overlap only if a place is listed in both.
- They cover the advice from `Season.advise`. The modules beneath it take names on trust.

Checked at run time, whenever such a value is read or made: that a festival doesn't end before it
starts, that no minimum is above its maximum or age limit below 0, and that there's at least one
maker, audience, category and region for a restricted posting. A file that breaks one of those is
refused, and a program that builds such a value panics.

Only tested:
- Reading the file, including that a misspelled field or a missing required one is refused. An
  optional one that you forget, such as `premiere_in` or `within`, goes unnoticed.
- That a good list of places is accepted and one with a repeated name isn't, and which name an
  error blames.
- The command and its report: the wording, the order of the lines, and that they match the advice.
- That another project can add the library, and that a long list of places doesn't slow the advice.

The advice is also compared with a slow model on generated seasons.

The recommendation follows your order, and needn't be the largest possible set. A film takes under
a second against 2,000 festivals in 2,000 towns.
