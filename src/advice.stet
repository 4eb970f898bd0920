// All that the library has to say about one film. season.stet works it out.

import ./actions { Actions }
import ./clashes { FestivalRisk, ShowingRisk }
import ./doubts { Doubt }
import ./festivals { Entry, Festival }
import ./recommendation { Recommendation }
import ./showings { Showing }
import ./verdicts { Verdict }
import ./waiting { Timing }

pub data Advice {
  verdicts: List<Verdict>,  // for every category of a festival that isn't over
  eligible: List<Entry>,  // those with no refusals and no barrier
  showing_risks: List<ShowingRisk>,  // the eligible entries that each planned showing would spoil
  festival_risks: List<FestivalRisk>,  // the same, for each festival that may yet show the film
  recommendation: Recommendation,  // standing and new entries alike, which `actions` tells apart
  timings: List<Timing>,  // when each planned showing is safe for the recommended entries
  doubts: List<Doubt>,  // screenings that need a more exact place

  // The library always fills these in. They have defaults only so that existing callers, such as
  // fixtures/existing_caller.stet, can still build an Advice from the fields above.
  actions: Actions = Actions {},     // what to withdraw, keep, enter and leave out
  shown_by: List<Festival> = [],     // the festivals that are taken to have shown the film
  unconfirmed: List<Festival> = [],  // those of them that aren't known to have selected it
  overdue: List<Showing> = [],       // planned showings whose day has gone by, with their old dates
}
