# Notes

## Open questions
The spec doesn't settle these. Each says what the program does until the owner decides.

- **Which entries are best when some clash?** The order of the file is taken as the teacher's order
  of preference. A festival higher in her list wins, even if it costs two lower ones. A film gets
  one category at each festival: the first that it's eligible for and that clashes with no entry
  already chosen. So a favourite's first category can cost another festival, even if its second
  would have allowed both.
- **Should it know today's date, entry deadlines and what's been entered?** It knows none of them.
  A festival that's over or closed is recommended like any other, and can push out one that's still
  open. A planned showing whose day has gone by is still told to wait. The festivals are shared, so
  one that's kept in the file for a film that was entered is offered to the other films too.
- **When does a premiere condition end?** After the festival's last day, since nobody knows which
  day the film will be shown. So a showing on that day spoils it, and two festivals that overlap
  can each spoil the other.
- **Does a screening "in England" count in London?** No, since London doesn't contain England. It
  may have been in London all the same, so the report asks for a more exact place. It asks whatever
  the screening's date, and the rest of its advice still takes the screening to be outside London.
- **Where does a posting count if it's limited to some regions?** In every area that shares a
  listed place with one of them. A posting for the UK counts in London and in Europe.
- **Should it warn that the list of places may be incomplete?** It doesn't, and a gap can make a
  film look eligible. If Leeds is only listed within the UK, a screening there keeps an England
  premiere. A posting for Ireland keeps a UK premiere, unless somewhere like Belfast is in both.
- **Does a past showing count if it's dated after the festival?** Yes, whatever its date.
- **Whose age counts?** Every maker's, unless the category goes by the oldest maker.
- **When is someone born on 29 February a year older?** On 1 March, in a year with no leap day.

## Rules that must always hold
1. A public screening counts in every region that contains its location, an unrestricted online
   posting counts everywhere, and a private showing counts nowhere.
2. A child's age is the age on that festival's own reference date.
3. I'm told that a film is eligible for a category exactly when it meets all of its rules: running
   time, ages, adults' jobs and premiere conditions.
4. I'm warned of every planned showing or festival that would spoil a category the film could enter.
5. A recommended set of entries never contains two that disqualify each other, and no festival is
   left out without a reason.
6. If I hold a showing back for as long as I'm told, it spoils no recommended entry, and I'm never
   told to wait longer than I need to.
7. A misspelled place, job or rule is refused, and never makes a film look eligible.

## Other rules
- Every entry is assumed to be selected and shown, from the festival's first day.
- A film's own planned showings can be moved and festivals can't, so a planned showing never stops
  an entry from being recommended. It's told to wait instead.
- A maker who was born after a festival's reference date has no age there, and fails any age limit.
- Each film is judged by itself. Showing one never affects another, even one with the same title.
- Two places, jobs, festivals or categories of one festival can't have names that differ only in
  case, or in spaces at either end.
- A more exact place is only asked for if a category that the film is eligible for needs that area.
- "Enter" lists festivals by their first day, and those on the same day in order of preference.
