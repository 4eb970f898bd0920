# Reviews

## 2027-01-09, after "Record a withdrawal"
**No bug found.**

### What was tried
- 20,000 random films in 5,000 clubs, against a separate model of the documented rules. They had
  tied dates, overlapping festivals and regions, leap birthdays, and withdrawals on either side of
  a first day. Every report matched.
- About 120 odd files: repeated, null and misspelled fields, two audiences in one, odd dates, times
  and names, other encodings, and a file that's cut short or doubled. Also a link, a folder, a full
  disk, and the report piped back in. Each was read rightly or refused.
- The library from another project, around a withdrawal, and with dates in the years 0 and 9999.
- Large seasons. 2,000 festivals take under a second, unless they all want the same premiere. Then
  they take 1 to 2 s and 1.2 GB, for a report of 300 MB. 10,000 with an entry at each took 10 s.

### For the owner to decide
These follow the rules as they're written, but could hurt a user. The worst is first. Each was seen
with The Snail Race in examples/club.json, changed as described.

1. **Withdrawing on a festival's first day still spoils other festivals.** Today is 2027-03-20.
   London is selected, and Leeds is submitted, with `withdrawn_on` 2027-03-20. The report says
   "Leeds Clay Day has used up the UK premiere", and to withdraw from London, though Leeds never
   selected the film. The ticket says to judge it as if it had never been entered. The only way out
   is to give a false, earlier date. This is the open question in NOTES.md.
2. **Replacing a withdrawn entry forgets the withdrawal.** Withdraw from Zagreb / Panorama, and
   replace the entry with Zagreb / First Look, as README.md says to. Withdraw that too, on today's
   date, 2027-02-10. The report says to enter Zagreb / Panorama. It says so too if First Look stands
   and London selects the film. The ticket asks both for one entry at a festival, and never to be
   told to enter a category that was withdrawn from (rule 10). Here they can't both hold.
3. **A place that's missing from a region gives a wrong "yes", with no warning.** Leave out
   Bristol's `within`, and add a past screening in Bristol. London, which needs the UK premiere, is
   recommended. Likewise, add England without listing London within it, have the festival need the
   London premiere, and add a past posting with `{"online_in": ["England"]}`. It's still a "yes".
4. **You can be told to withdraw from a festival that's under way, in favour of one that isn't.**
   Today is 2027-05-15, and both London (14 to 16 May) and Leeds are selected. Leeds is listed
   first, and is on 16 May. The report says to withdraw from London, which it already takes to have
   shown the film, so that gives back no premiere.
5. **Recording a festival's own screening counts against that festival.** Today is 2027-05-15,
   London is selected, and its screening on the 14th is added to `past_showings`. The report says
   that London has used up its own UK premiere, and to withdraw from it. README.md doesn't say to
   leave such a screening out.
6. **An entry that the film isn't eligible for is never listed as a clash.** Today is 2027-03-01,
   London and Leeds are both selected, and Leeds has a `max_time` of 4:00. The report says to
   withdraw from Leeds, but not that going ahead would spoil London. A teacher whom Leeds has
   excused from its limit could lose London. Rule 4 promises a warning of every festival that would
   spoil a category, but README.md keeps that to the festivals that the film could enter.
7. **A film that's listed twice is judged twice, with no warning.** If just one copy has a past
   screening in Bristol, the other is told to enter London.

### What's called proved
- That selected entries come before submitted ones was only partly proved. In a copy that read
  every standing entry as submitted, all the claims were still proved, though the tests failed.
- What's proved about a withdrawn entry lasts only while it's in the file (2, above).
- The time that README.md gave for 2,000 festivals didn't hold when they all want one premiere.

## 2027-01-09, a second look
**One bug, a minor one: a very long list of places is slow.** No wrong answer was found.

### The bug
**A world gazetteer in `places` makes every run take minutes.** README.md says that the program
knows no geography, so a teacher might paste one in, and that "a long list of places doesn't slow
the advice". This adds 200,000 towns and their counties to the example, for a file of 10 MB:

    import json
    club, n = json.load(open("examples/club.json")), 200_000
    towns = [{"name": f"Town {i}", "within": [f"County {i % (n // 20)}"]} for i in range(n)]
    club["places"] += towns + [{"name": f"County {i}"} for i in range(n // 20)]
    json.dump(club, open("tmp/gazetteer.json", "w"))

- **The right answer** is the example's own report, in a second or so. Nothing mentions the new
  places, and test/many_places.py says that such towns "cost no more than reading them does". The
  same file with a misspelled region at its end is read and refused in 0.1 s.
- **What it did:** `tmp/main tmp/gazetteer.json` gave that report after 126 s. With the counties
  listed first, it took 36 s. 150,000 towns in alphabetical order took 73 s.
- A club that types its own list won't notice. 40,000 towns took 3.5 s, and 5,000, which is the
  most that the tests try, took 0.1 s.

### What else was tried
- 3,000 random seasons, lived through a day at a time by a teacher who does what the report says,
  while festivals select and reject and she sometimes withdraws. In 69,000 reports she was never
  told to withdraw or to enter too late. Every planned showing went ahead in the end, and none of
  the 4,016 entries that were shown had lost a premiere.
- The same files in builds from before the last two tickets: 60,000 with no withdrawal, and 3,000
  with no `today`. Every report was the same. Shuffling places and entries changed nothing.
- 900 files with one line changed, half of them with Windows line ends. Each line number in a
  message was right. 20,000 files with damaged bytes, and very deep nesting, caused no crash.
- Other kinds of size: 200 films, 200 categories at a festival, tours of 50 towns, and 2,000
  showings. The slowest took 9 s, for 30 films and 100 festivals that each list 54 countries.
- From another project: the errors' wording, saving films and festivals as JSON and reading them
  back, and `stet prove deps`. Also odd arguments, closed input and output, a slow pipe, and a title
  with Persian, Hebrew, emoji and a line break.

### For the owner to decide
These are besides the seven above, and are again with The Snail Race. The worst is first.

8. **Giving a festival next year's dates forgets that it showed the film.** Leeds selected the film
   and showed it on 2027-03-20, so London is a "no". On 2027-04-01, change Leeds's days to
   2028-03-20. The report now says to enter London, whose UK premiere is gone, and to keep Leeds
   2028 as "selected". A festival's name can't be listed twice, and README.md doesn't say to add
   each year's under a name of its own.
9. **Recording a late withdrawal removes the warning that the festival is only assumed to have
   shown the film.** This adds to 1. Today is 2027-04-01, London is selected, and Leeds was only
   submitted. `Bring up to date` says that Leeds "is taken to have shown the film". Give Leeds a
   `withdrawn_on` of 2027-03-25, and that line goes, but she's still told to withdraw from London.
10. **You can be told to withdraw from both of two festivals that clash.** London and Leeds are both
    selected, both begin on 2027-05-14, and both need the UK premiere. On the 13th, the report says
    to keep London. On the morning of the 14th, it says to withdraw from both.
11. **A forgotten `premiere_in` gives a wrong "yes", with no warning.** Leave out London's, and add
    a past screening in Bristol. London is recommended. `adult_jobs` and `past_showings` have to be
    given even when they're empty, to prevent just this.
12. **A favourite's first category can cost the other festivals.** List Zagreb first. The report
    says to enter only Zagreb / First Look, and doesn't say that Panorama would allow London too.
13. **Planned showings with one name are hard to tell apart.** "Should wait" gives no planned date.
    With a "Library evening" in Bristol and another in Zagreb, one line says that it should wait
    until 16 May, and the next until 12 September.

On the open question in NOTES.md: the ticket may have settled it. It lets the answer to "the other
open question" stand, and that answer ended "The film counts as shown anyway".
