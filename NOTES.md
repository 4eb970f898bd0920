# Notes

## Open questions
The spec doesn't settle these. Each says what the program does until the owner decides.

- **How do I say that a festival never showed the film, if two entries were standing as it began?**
  Marking one rejected isn't enough, since the other still counts. Marking both is refused, since
  only one can be without `withdrawn_on`. README.md says to delete the other, which loses its date,
  though the rejection still rules out its category.

## Rules that must always hold
1. A public screening counts in every region that contains its location, an unrestricted online
   posting counts everywhere, and a private showing counts nowhere.
2. A child's age is the age on that festival's own reference date.
3. I'm told that a film is eligible for a category exactly when it meets all of its rules (running
   time, ages, adults' jobs and premiere conditions), the festival hasn't rejected it, I haven't
   withdrawn from that category, and entries are open or it has a standing entry there. A festival
   that's over isn't listed.
4. I'm warned of every planned showing that would spoil an eligible category, and of every festival
   that would, if I've a standing entry there or could enter it.
5. The entries to keep and to enter, taken together, never contain two that disqualify each other,
   and no festival that isn't over is left out without a reason.
6. If I hold a showing back for as long as I'm told, it spoils no entry to keep or to enter, and I'm
   never told to wait longer than I need to.
7. A misspelled place, job, rule or entry is refused, and never makes a film look eligible.
8. A standing entry is never given up for one that I haven't made, and I'm never told to enter a
   festival that has closed or rejected the film.
9. A festival that has shown a film uses up its premieres elsewhere, as any public showing does,
   whether or not I also list the showing. Withdrawing once it has begun gives none back. Unless it
   selected the film, I'm told that it's only taken to have shown it.
10. I'm never told to keep, withdraw or enter a category that I've withdrawn from, whatever else I
    enter there.

## Other rules
Choosing entries:
- Selected entries, submitted ones and the rest are each taken in the file's order of festivals. One
  that comes earlier wins, even if it costs two later ones.
- A film gets one category at each festival: the first in that order that it's eligible for and that
  clashes with no entry already chosen. So a favourite's first category can cost another festival,
  even if its second would have allowed both, and another category can replace one that's withdrawn.
- Every entry to keep or to enter is assumed to be selected and shown, from the festival's first
  day.
- A film's own planned showings can be moved and festivals can't, so a planned showing never stops
  an entry from being recommended. It's told to wait instead.
- I can be told to withdraw from a festival that has begun, until its last day, if the film isn't
  eligible or an entry that comes before it clashes. The film counts as shown anyway.
- Each film is judged by itself. Showing one never affects another, even one with the same title.

Premieres:
- A premiere condition lasts through the festival's last day, since nobody knows which day the film
  will be shown. So two festivals that overlap can each spoil the other.
- A past showing counts whatever its date, even one after the festival. One that's a festival's own
  counts only as that festival's showing.
- A begun festival has shown a film if any of its entries there was standing as it began, even one
  that isn't eligible, and even if another was rejected. It doesn't use up the premieres that its
  own categories need.
- Such a festival is blamed once for a category, after the film's own past showings. The area that's
  named is the first that's used up by the first of its audiences to use up any, as in "Clashes".

Places:
- A screening "in England" doesn't count in London, but the report asks for a more exact place, if a
  category that the film is eligible for needs that area. It asks whatever the screening's date, and
  about a festival that has shown the film too, even one that's over.
- A posting that's limited to some regions counts in every area that shares a listed place with one
  of them. A posting for Ireland keeps a UK premiere, unless somewhere like Belfast is in both.

Ages:
- Every maker's age counts, unless the category goes by the oldest maker.
- Someone born on 29 February is a year older on 1 March, in a year with no leap day.
- A maker who was born after a festival's reference date has no age there, and fails any age limit.

The file and the report:
- Two places, jobs, festivals or categories of one festival can't have names that differ only in
  case, or in spaces at either end.
- If a festival has rejected the film, that's the reason given even for a category that I withdrew
  from, in place of the withdrawal's date.
- If regions contain each other in a circle, the place that's named is the first in the file that's
  in a circle or within one.
- "Keep" and "Enter" list festivals by their first day, and those on one day in the file's order.
- If several chosen entries would explain a clash or a wait equally well, the one that was chosen
  first is named.
