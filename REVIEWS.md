# Reviews

## 2027-01-09, after "Record a withdrawal"
**No bug found.**

### What was tried
- 20,000 random films in 5,000 clubs, against a separate model of the documented rules. They had
  tied dates, overlapping festivals and regions, leap birthdays, and withdrawals on either side of
  a first day. Every report matched.
- About 120 odd files: repeated, null and misspelled fields, two audiences in one, odd dates, times
  and names, other encodings, and a file that's cut short or doubled. Also a link, a folder, a full
  disk, and the report piped back in. Each was read rightly or refused.
- The library from another project, around a withdrawal, and with dates in the years 0 and 9999.
- Large seasons. 2,000 festivals take under a second, unless they all want the same premiere. Then
  they take 1 to 2 s and 1.2 GB, for a report of 300 MB. 10,000 with an entry at each took 10 s.

### For the owner to decide
These follow the rules as they're written, but could hurt a user. The worst is first. Each was seen
with The Snail Race in examples/club.json, changed as described.

1. **Withdrawing on a festival's first day still spoils other festivals.** Today is 2027-03-20.
   London is selected, and Leeds is submitted, with `withdrawn_on` 2027-03-20. The report says
   "Leeds Clay Day has used up the UK premiere", and to withdraw from London, though Leeds never
   selected the film. The ticket says to judge it as if it had never been entered. The only way out
   is to give a false, earlier date. This is the open question in NOTES.md.
2. **Replacing a withdrawn entry forgets the withdrawal.** Withdraw from Zagreb / Panorama, and
   replace the entry with Zagreb / First Look, as README.md says to. Withdraw that too, on today's
   date, 2027-02-10. The report says to enter Zagreb / Panorama. It says so too if First Look stands
   and London selects the film. The ticket asks both for one entry at a festival, and never to be
   told to enter a category that was withdrawn from (rule 10). Here they can't both hold.
3. **A place that's missing from a region gives a wrong "yes", with no warning.** Leave out
   Bristol's `within`, and add a past screening in Bristol. London, which needs the UK premiere, is
   recommended. Likewise, add England without listing London within it, have the festival need the
   London premiere, and add a past posting with `{"online_in": ["England"]}`. It's still a "yes".
4. **You can be told to withdraw from a festival that's under way, in favour of one that isn't.**
   Today is 2027-05-15, and both London (14 to 16 May) and Leeds are selected. Leeds is listed
   first, and is on 16 May. The report says to withdraw from London, which it already takes to have
   shown the film, so that gives back no premiere.
5. **Recording a festival's own screening counts against that festival.** Today is 2027-05-15,
   London is selected, and its screening on the 14th is added to `past_showings`. The report says
   that London has used up its own UK premiere, and to withdraw from it. README.md doesn't say to
   leave such a screening out.
6. **An entry that the film isn't eligible for is never listed as a clash.** Today is 2027-03-01,
   London and Leeds are both selected, and Leeds has a `max_time` of 4:00. The report says to
   withdraw from Leeds, but not that going ahead would spoil London. A teacher whom Leeds has
   excused from its limit could lose London. Rule 4 promises a warning of every festival that would
   spoil a category, but README.md keeps that to the festivals that the film could enter.
7. **A film that's listed twice is judged twice, with no warning.** If just one copy has a past
   screening in Bristol, the other is told to enter London.

### What's called proved
- That selected entries come before submitted ones was only partly proved. In a copy that read
  every standing entry as submitted, all the claims were still proved, though the tests failed.
- What's proved about a withdrawn entry lasts only while it's in the file (2, above).
- The time that README.md gave for 2,000 festivals didn't hold when they all want one premiere.
