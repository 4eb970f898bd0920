# Notes

## Rules that must always hold
1. **Where a showing counts.** A public screening counts in every region that contains its location,
   an unrestricted online posting counts everywhere, and a private showing counts nowhere.
2. **Ages.** A child's age is the age on that festival's own reference date.
3. **Verdicts.** I'm told that a film is eligible for a category exactly when it meets all of its
   rules (running time, ages, adults' jobs and premiere conditions), the festival hasn't rejected
   it, I haven't withdrawn from that category, and entries are open or it has a standing entry
   there. A festival that's over isn't listed.
4. **Warnings.** I'm warned of every planned showing that would spoil an eligible category, and of
   every festival that would, if I've a standing entry there or could enter it.
5. **Choosing entries.** The entries to keep and to enter, taken together, never contain two that
   disqualify each other. A standing entry is never given up for one that I haven't made, and no
   festival that isn't over is left out without a reason.
6. **Waiting.** If I hold a showing back for as long as I'm told, it spoils no entry to keep or to
   enter, and I'm never told to wait longer than I need to.
7. **Spelling.** A misspelled place, job, rule or entry is refused, and never makes a film look
   eligible.
8. **What's ruled out.** I'm never told to enter a festival that has closed or rejected the film.
   Nor am I told to keep, withdraw or enter a category that I've withdrawn from, whatever else I
   enter there.
9. **Shown at a festival.** A festival that has shown a film uses up its premieres elsewhere, as any
   public showing does, whether or not I also list the showing. Withdrawing once it has begun gives
   none back. Unless it selected the film, I'm told that it's only taken to have shown it.

## Other rules
These are the ones that neither SPEC.md nor README.md gives.

Choosing entries:
- A film gets one category at each festival: the first in the order of choosing that it's eligible
  for and that clashes with no entry already chosen. So a favourite's first category can cost other
  festivals, even if its second would have allowed them all.
- A film's own planned showings can be moved and festivals can't, so a planned showing never stops
  an entry from being recommended. It's told to wait instead.
- I can be told to withdraw from a festival that has begun, until its last day, if the film isn't
  eligible or an entry that comes before it clashes.
- Each film is judged by itself. Showing one never affects another, even one with the same title.

Premieres:
- Every entry to keep or to enter is assumed to be selected, and nobody knows which day the film
  will be shown. So it counts as shown from the festival's first day, while the festival's premiere
  conditions last through its last day. Two festivals that overlap can each spoil the other.
- A past showing counts whatever its date, even one after the festival.
- One entry that was standing as a festival began is enough for it to have shown the film, even if
  the film wasn't eligible, or another entry there was rejected.
- A festival that has shown the film is blamed once for a category, after the film's own past
  showings. The area that's named is the first that's used up by the first of its audiences to use
  up any, as in "Clashes".

Places:
- A screening "in England" doesn't count in London, but the report asks for a more exact place, if a
  category that the film is eligible for needs that area. It asks whatever the screening's date, and
  about a festival that has shown the film too, even one that's over.
- A posting that's limited to some regions counts in every area that shares a listed place with one
  of them. A posting for Ireland keeps a UK premiere, unless somewhere like Belfast is in both.

Ages:
- Someone born on 29 February is a year older on 1 March, in a year with no leap day.
- A maker who was born after a festival's reference date has no age there, and fails any age limit.

The file and the report:
- Two places, jobs, festivals or categories of one festival can't have names that differ only in
  case, or in spaces at either end.
- If a festival has rejected the film, that's the reason given even for a category that I withdrew
  from, in place of the withdrawal's date.
- If regions contain each other in a circle, the place that's named is the first in the file that's
  in a circle or within one.
- "Keep" and "Enter" list festivals by their first day, and those on one day in the file's order.
- If several chosen entries would explain a clash or a wait equally well, the one that was chosen
  first is named.
