# Film festival eligibility

Checks a children's film against festivals' rules. It finds the categories that the film is
eligible for, shows which screenings, postings and festivals would spoil a premiere somewhere else,
recommends entries that can all go ahead, and says which planned showings should wait.

    stet build
    tmp/main examples/club.json

Part of what that prints (examples/club.txt has all of it):

    Enter:
      2027-05-14  London Young Reels / Under 12s
      2027-09-08  Zagreb Junior / Panorama

    Leave out:
      Leeds Clay Day / Primary, which would spoil London Young Reels / Under 12s
      Zagreb Junior / First Look, which London Young Reels would spoil

    Planned showings:
      Parents' link can go ahead on 2027-01-20
      Library evening should wait until after London Young Reels ends on 2027-05-16
      Video site should wait until after Zagreb Junior ends on 2027-09-12

With no file, it reads standard input. It exits with 1 for a mistake in the file, 2 for a wrong
option or a file that can't be read, and 3 if the report couldn't be written.

## The file
Start from a copy of examples/club.json. It has four lists. Fields marked ? can be left out.

| List | Each item has |
|-|-|
| `places` | `name`, and `within`?, the regions that it's wholly inside. `World` is built in |
| `jobs` | just the name of a job that an adult might do |
| `festivals` | `name`, `first_day`, `last_day`, `audiences` (how it shows films), `ages_on` (its reference date), `premiere_in`?, `categories` |
| `films` | `title`, `running_time`, `makers` (each with `name` and `born`), `adult_jobs`, `past_showings`, `planned_showings`? |

- **List festivals, and their categories, with your favourite first.** When two clash, the one
  that's listed first is recommended.
- A category has a `name`, and any of these. Limits include their own value.
  - `min_time`, `max_time`, `min_age` and `max_age`
  - `age_of`: `"every_maker"` (the default) or `"oldest_maker"`
  - `adults_may_do`: `"anything"` (the default), `{"only": [jobs]}` or `{"anything_except": [jobs]}`
  - `premiere_in`, which adds to the festival's own
- `premiere_in` lists the areas where the film must never have been shown publicly.
- A showing has a `name`, a `date` and an `audience`. An audience is `{"screening": "Bristol"}`,
  `"online"`, `{"online_in": ["UK"]}` or `"private"`.
- Dates are written `"2027-05-14"`, and running times `"4:30"` or `"1:04:30"`.
- A place or a job has to be spelled exactly as in its list.

NOTES.md has the finer points, such as festivals that overlap.

## The library
`Season(Atlas(places), jobs, festivals).advise(film)` checks the names and returns an `Advice`,
which has all that the report prints, as data. See src/season.stet, and examples/what_if.stet for a
whole program. The library reads no files and no clock.

## What's proved and what's tested
Proved, about the `Advice` that the library returns:
- A place is in itself, the world and whatever contains a region that it's listed within, and in
  nothing else. A screening counts in just those regions, an unrestricted posting everywhere, a
  restricted one wherever it can be watched, and a private showing nowhere.
- Every category gets a verdict. It's "eligible" exactly when the film meets the rules on running
  time, adults' jobs, premieres, and ages on that festival's reference date.
- Each planned showing, and each festival that the film could enter, is listed with exactly the
  eligible entries that it would spoil.
- Recommended entries are eligible, are at different festivals, and never disqualify each other. An
  eligible entry is passed over only for a recommended one that clashes with it or is at the same
  festival.
- A planned showing that waits as advised spoils no recommended entry, and would spoil one on each
  day that it's told to wait.

Only tested: reading the file, refusing misspelled names and accepting right ones, that
preference follows the file's order, the reasons given for a refusal or a clash, the "Leave out"
list, the request for a more exact place, and the report's wording. The advice is also compared
with a slow model on generated seasons.

The recommendation follows your order, and needn't be the largest possible set. A film takes about
a second against 600 festivals in 600 towns, and half a minute against 2,000.
