// The "yes" or "no" for each category, which takes in both its rules and how the season has gone.

import time { Date }
import ./eligibility { Refusal, is_eligible, refusals }
import ./festivals { Entry, Festival }
import ./films { Film }
import ./places { Atlas }
import ./submissions { Barrier, barrier }

// A barrier isn't a case of Refusal, since a new case would break programs that match on those.
pub data Verdict { entry: Entry, refusals: List<Refusal>, barrier: Barrier? = none }

pub fn Verdict.is_eligible(self) -> Bool { @refusals.is_empty() and @barrier is none }

// `shown_by` has the festivals that have shown the film.
pub fn judge(
  film: Film,
  shown_by: [Festival],
  entries: [Entry],
  today: Date?,
  atlas: Atlas,
) -> List<Verdict> {
  claim result.map(verdict => verdict.entry) == entries
  claim every verdict in result {
    verdict.refusals == refusals(film, shown_by, verdict.entry, atlas)
  }

  claim every verdict in result { verdict.barrier == barrier(film, verdict.entry, today) }
  claim result.filter(verdict => verdict.is_eligible()).map(verdict => verdict.entry)
    == entries.filter(
      entry => is_eligible(film, shown_by, entry, atlas) and barrier(film, entry, today) is none
    )

  entries.map(entry => Verdict {
    entry,
    refusals: refusals(film, shown_by, entry, atlas),
    barrier: barrier(film, entry, today),
  })
}

pub fn eligible_entries(verdicts: [Verdict]) -> List<Entry> {
  claim every entry: Entry {
    result.has(entry) == verdicts.any(verdict => verdict.entry == entry and verdict.is_eligible())
  }

  verdicts.filter(verdict => verdict.is_eligible()).map(verdict => verdict.entry)
}
