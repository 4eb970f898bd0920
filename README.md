# Film festival eligibility

Checks a children's film against festivals' rules. It finds the categories that the film is
eligible for, shows which screenings, postings and festivals would spoil a premiere somewhere else,
recommends entries that can all go ahead, and says which planned showings should wait. Given
today's date and the entries that you've made, it follows each film through the season.

    stet build
    tmp/main examples/club.json

Part of what that prints (examples/club.txt has all of it):

    Enter:
      2027-05-14  London Young Reels / Under 12s
      2027-09-08  Zagreb Junior / Panorama

    Leave out:
      Leeds Clay Day / Primary, which would spoil London Young Reels / Under 12s
      Zagreb Junior / First Look, which London Young Reels would spoil

    Planned showings:
      Parents' link can go ahead on 2027-01-20
      Library evening should wait until after London Young Reels ends on 2027-05-16
      Video site should wait until after Zagreb Junior ends on 2027-09-12

With no file, it reads standard input. It exits with 1 for a mistake in the file, 2 for a wrong
option or a file that can't be read, and 3 if the report couldn't be written.

## The file
Start from a copy of examples/club.json. It has four lists, and `today`?, a date. Fields marked ?
can be left out.

| List | Each item has |
|-|-|
| `places` | `name`, and `within`?, the regions that it's wholly inside. `World` is built in |
| `jobs` | just the name of a job that an adult might do |
| `festivals` | `name`, `deadline`? (its last day for entries), `first_day`, `last_day`, `audiences` (how it shows films), `ages_on` (its reference date), `premiere_in`?, `categories` |
| `films` | `title`, `running_time`, `makers` (each with `name` and `born`), `adult_jobs`, `past_showings`, `planned_showings`?, `entries`? |

- **List festivals, and their categories, with your favourite first.** When two clash, the one
  that's listed first is recommended, unless you've already entered the other.
- **List each place within every region that a festival cares about.** The program knows no
  geography, and won't warn you. Leeds isn't in England unless the file says so.
- A category has a `name`, and any of these. Limits include their own value.
  - `min_time`, `max_time`, `min_age` and `max_age`
  - `age_of`, which says whose age counts: `"every_maker"` (the default) or `"oldest_maker"`
  - `adults_may_do`: `"anything"` (the default), `{"only": [jobs]}` or `{"anything_except": [jobs]}`
  - `premiere_in`, which adds to the festival's own
- `premiere_in` lists the areas where the film must never have been shown publicly.
- A showing has a `name`, a `date` and an `audience`. An audience is `{"screening": "Bristol"}`,
  `"online"`, `{"online_in": ["UK"]}` or `"private"`.
- An entry has a `festival`, a `category` and a `status`: `"submitted"`, `"selected"` or
  `"rejected"`, and `withdrawn_on`?, a date. A film can have one in each category, and at each
  festival at most one without `withdrawn_on`.
- A deadline or an entry needs `today`. A deadline has to be before `first_day`, and a past showing
  or a withdrawal can't be after `today`. A rejected entry can't be withdrawn.
- Dates are written `"2027-05-14"`, and running times `"4:30"` or `"1:04:30"`.
- A place, a job, or an entry's festival or category has to be spelled exactly as in its list.

## Through the season
Set `today` each time, since no clock is read. Without it, no festival is ever closed or over.

- A festival has *begun* from its first day on. It's *closed* after its deadline, or once begun.
  It's *over* after its last day, and is then no longer listed.
- Submitted and selected entries are *standing*, until they're withdrawn. A festival is taken to
  have shown any film that had a standing entry as it began, which uses up premieres at every other
  festival. So **keep it in the file, with its entries, even when it's over.**
- **When you withdraw an entry, give the date as `withdrawn_on`, and don't delete it.** Leave its
  `status` as it was. Its category is then a "no", and the festival's others are judged as if you
  had no entry there. To enter one of those, **add the new entry and keep the withdrawn one.**
- An entry that's withdrawn before the festival's first day uses up no premieres. From that day on,
  the film counts as shown there anyway.
- Each festival that's taken to have shown the film is listed under `Bring up to date`, unless an
  entry that was standing as it began is selected. **To clear that line, mark the entry selected**
  or, if the film was never shown, rejected with no `withdrawn_on`. Only one entry at a festival can
  be rejected, so then delete any other that was standing as it began.
- You needn't add a festival's own screening to `past_showings`. If you do, it changes nothing, so
  long as the festival is taken to have shown the film, and the showing has **the festival's exact
  name, one of its `audiences` as written, and a date from its first day to its last.** Any other
  past showing counts as a separate one, even against that festival.
- A festival that rejected the film is a "no". So is a closed one, except in the category of a
  standing entry.
- A festival may excuse a film from its rules. So one with a standing entry is under `Clashes` and
  `Give a more exact place` even if the film is eligible for nothing there.
- The *order of choosing* is selected entries, then submitted ones, then new ones, each in the
  file's order. One that comes earlier wins, even if it costs two later ones.
- When a planned showing has happened, move it to `past_showings`. One that's dated before `today`
  is taken not to have happened, and to be planned for `today`.

| Section | What it lists |
|-|-|
| `Bring up to date` | Festivals that are taken to have shown the film but haven't selected it, and planned showings whose day has gone by |
| `Withdraw` | Standing entries that the film isn't eligible for, or that clash with one that's kept. Once you've withdrawn one, give it a `withdrawn_on` |
| `Keep` | The other standing entries, until their festivals are over. Showings wait for these too |
| `Enter` | New entries, with their deadlines |

NOTES.md has the finer points, such as festivals that overlap.

## The library
In another project, run `stet add DIR club/eligibility`, where DIR is this folder, and then write
`import club/eligibility`.

`Season(Atlas(places), jobs, festivals).advise_on(film, today)` checks the names and dates, and
returns an `Advice`, which has all that the report prints, as data. eligibility.stet lists the
types, and examples/mid_season.stet is a whole program. The library reads no files and no clock.

- `advice.actions` says what to withdraw, keep, enter and leave out. `advice.recommendation.entries`
  has the kept entries and the new ones together.
- Ask `verdict.is_eligible()`. A closed festival, a rejection or a withdrawal is the verdict's
  `barrier`, and isn't among its `refusals`.
- A `Submission` with a `withdrawn_on` gets the barrier `:withdrawn(date)`, unless its festival
  rejected the film. It fails with `:not_yet_withdrawn` if that's after today. An older program that
  matches on every `Barrier` or every `ProgressError` has to add that case.
- `advise(film)` is the same with no date, as in examples/what_if.stet. It fails only for a wrong
  name, and panics if it's given a deadline or an entry.

## What's proved and what's tested
Proved, about the library's `Atlas`, `Season` and `Advice`:
- **Names.** A season or a film is refused exactly when it mentions a place or a job that isn't
  listed, or repeats the name of a job, a festival or one festival's category. A list of places is
  refused if a region in it isn't listed, or if regions contain each other in a circle.
- **Dates and entries.** `advise_on` also refuses these, and nothing else: a deadline or an entry
  without `today`, a past showing or a withdrawal after `today`, an entry in a category that isn't
  listed, a second entry in one category, and two at one festival that aren't withdrawn.
- **Places.** An atlas has the listed places, the world and no others. A place is in itself, the
  world and whatever contains a region that it's listed within, and in nothing else. A screening
  counts in just those regions, an unrestricted posting everywhere, a restricted one in each area
  that shares a listed place with its regions, and a private showing nowhere.
- **Verdicts.** Every category gets a verdict, in the file's order, unless its festival is over.
  It's "yes" exactly when the category isn't barred, and the film meets its rules on running time,
  adults' jobs, premieres, and ages on that festival's reference date. A category is *barred* only
  if its festival has closed or rejected the film, or you've withdrawn from it. It's never barred
  while you have a standing entry in it.
- **Reasons.** Every broken rule is given, and each reason is true, with the right names, ages and
  limits. A past showing, or a festival that has shown the film, is blamed for one of the premieres
  that it used up.
- **Clashes.** Each planned showing, and each festival that may yet show the film, is listed with
  exactly the eligible entries that it would spoil, and no other festival is. A festival *may yet
  show the film* if the film could enter it, or if it isn't over and has a standing entry. The area
  that's named is one whose premiere the entry needs, and in which that showing counts.
- **Recommended entries** are those to keep and those to enter. They're eligible, are at different
  festivals, and never disqualify each other. There's at least one if any category is a "yes".
- **Entries that are passed over.** An eligible entry gives way only to a recommended one that's
  ahead of it in the order of choosing, and that clashes with it or is at the same festival. Unless
  another category there was taken, it's listed to leave out or to withdraw. The advice names a
  recommended entry that it clashes with, and says rightly which would spoil the other.
- **The order of choosing** is selected, submitted, then new, each in the file's order. Telling
  whether your standing entry is selected or submitted is only tested.
- **Entries that you've made.** Until its festival is over, a standing entry is listed to keep or to
  withdraw. You're told to withdraw only if the film breaks one of its rules, or for another
  standing entry that's kept. A new entry is never at a festival that has closed or rejected the
  film.
- **Entries that you've withdrawn.** While one is in the file, it's never listed to keep, withdraw
  or enter, and no showing waits for it. Its category is barred, with the date that you gave, or as
  turned down if the festival rejected another entry. Withdrawn entries never stop you adding one
  that you're told to enter.
- **A festival that has shown the film** is one that has begun, where an entry was standing as it
  began, even if you withdrew it later. No other is taken to have. It uses up the premieres of the
  areas where it was shown, for every other festival. It's listed to bring up to date exactly when
  no entry that was standing as it began is selected.
- **A festival's own showing** makes no difference to any of the advice, if you list it among the
  past ones. It still can't be after `today`. Elsewhere in this list, a past showing is any other.
- **Waiting.** A planned showing that waits as advised spoils no recommended entry, and would spoil
  one on each day that it's told to wait. The entry that it waits for is a recommended one.
- **Vague places.** A more exact place is asked for exactly when a screening's place is partly, and
  not wholly, in an area whose premiere an eligible entry needs. That covers past showings, planned
  ones, and the festivals that have shown the film or may yet.
- **Following the advice loses no premiere** to a past showing, a planned one or another
  recommended festival. src/safety.stet states this separately, as a check on the rules above.

Where the proofs stop:
- They're about calls that return. That the program doesn't crash or hang is only tested.
- They know only what's in the file. A vague screening is taken to be outside the area that you're
  asked about, and two regions overlap only if a place is listed in both. If you delete a withdrawn
  entry, you can be told to enter that category again.
- They cover the advice from `Season.advise_on` and `advise`. The modules beneath it take names on
  trust.

Checked at run time, whenever such a value is read or made: that a festival doesn't end before it
starts, that its deadline is before it starts, that no minimum is above its maximum or age limit
below 0, that a rejected entry isn't withdrawn, and that there's at least one maker, audience,
category and region for a restricted posting. A file that breaks one of those is refused, and a
program that builds such a value panics.

Only tested:
- Reading the file, including that a misspelled field or a missing required one is refused. An
  optional one that you forget, such as `premiere_in` or `within`, goes unnoticed.
- That a good list of places is accepted and one with a repeated name isn't, and which name an
  error blames.
- That a festival is no longer listed from the day after its last.
- The order of the reasons, and that a festival is blamed only once for a category.
- That each category of a closed or rejecting festival is marked "no", and not merely not entered.
- That a festival is listed only once to bring up to date, and which planned showings are listed
  there and moved to today.
- The command and its report: the wording, the order of the lines, and that they match the advice.
- That another project can add the library, that a program from before `advise_on` still works, and
  that 200,000 towns, in any order, take a few seconds at most.

The advice is also compared with a slow model on generated seasons.

The recommendation follows your order, and needn't be the largest possible set. A film takes under
a second against 2,000 festivals in 2,000 towns, even with an entry at each. If they all want the
same premiere, listing the clashes takes up to about 2 seconds and over 1 GB of memory. A list
of 200,000 towns and their counties adds about half a second and 200 MB. Nesting costs far more: a
chain of 500 regions, each within the next, takes a second, and one of 1,000 takes over ten.
