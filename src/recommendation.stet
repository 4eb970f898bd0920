// Chooses entries that can all go ahead together.

import ./clashes { disqualifies, lost_to_festival }
import ./festivals { Entry }
import ./places { Atlas }

// Why an entry was left out, and the recommended entry that it gave way to.
pub type Obstacle = would_spoil(Entry) | spoiled_by(Entry)

pub data LeftOut { entry: Entry, obstacle: Obstacle }

// The choice, without regard to which entries the teacher has made. So `left_out` mixes entries
// that she shouldn't make with standing ones that she should withdraw. To tell her what to do, use
// `Actions.leave_out` and `Actions.withdraw`, which are worked out from it. It stays in the advice
// for existing callers, and is the same as `Actions.leave_out` if the film has no standing entry.
pub data Recommendation {
  entries: List<Entry> = [],
  left_out: List<LeftOut> = [],  // not counting the later categories of an entered festival
}

// Goes through the candidates in order of preference, and takes each one that still fits.
pub fn recommend(candidates: [Entry], atlas: Atlas) -> Recommendation {
  claim are_compatible(result.entries, atlas)
  claim every entry in result.entries { candidates.has(entry) }

  // A candidate is taken, or gives way to one that comes before it.
  claim every at in 0..candidates.size { is_settled(candidates, at, result.entries, atlas) }

  // It's listed as left out, unless it or an earlier category of its festival was taken.
  claim every at in 0..candidates.size {
    is_accounted_for(candidates, at, result.entries, result.left_out)
  }

  claim every left in result.left_out {
    candidates.has(left.entry) and stands_in_way(left.obstacle, left.entry, result.entries, atlas)
  }

  // What it gave way to comes before it.
  claim every left in result.left_out {
    any at in 0..candidates.size {
      candidates[at] == left.entry and candidates[..at].has(rival_in(left.obstacle))
    }
  }

  var entries = List<Entry>(), left_out = List<LeftOut>()
  for entry in candidates {
    if entries.any(chosen => chosen.is_at(entry.festival)) { continue }
    if find_obstacle(entry, entries, atlas) is some(obstacle) {
      left_out.push(LeftOut { entry, obstacle })
    } else {
      entries.push(entry)
    }
  }

  Recommendation { entries, left_out }
}

// No two of the entries are at the same festival, and none disqualifies another.
pub spec fn are_compatible(entries: [Entry], atlas: Atlas) -> Bool {
  every i in 0..entries.size {
    every j in 0..entries.size {
      i == j
        or (entries[i].festival.name != entries[j].festival.name
          and not disqualifies(entries[i].festival, entries[j], atlas))
    }
  }
}

spec fn is_settled(candidates: [Entry], at: Int, entries: [Entry], atlas: Atlas) -> Bool {
  0 <= at < candidates.size and any chosen in entries {
    candidates[..at + 1].has(chosen)
      and (chosen.festival.name == candidates[at].festival.name
        or clash(chosen, candidates[at], atlas))
  }
}

spec fn is_accounted_for(
  candidates: [Entry],
  at: Int,
  entries: [Entry],
  left_out: [LeftOut],
) -> Bool {
  0 <= at < candidates.size
    and ((any left in left_out { left.entry == candidates[at] }) or any chosen in entries {
      candidates[..at + 1].has(chosen) and chosen.festival.name == candidates[at].festival.name
    })
}

// The obstacle is a chosen entry, and it says rightly which of the two would spoil the other.
spec fn stands_in_way(obstacle: Obstacle, entry: Entry, chosen: [Entry], atlas: Atlas) -> Bool {
  match obstacle {
    :would_spoil(rival) => chosen.has(rival) and disqualifies(entry.festival, rival, atlas)
    :spoiled_by(rival) => chosen.has(rival) and disqualifies(rival.festival, entry, atlas)
  }
}

pub spec fn rival_in(obstacle: Obstacle) -> Entry {
  match obstacle {
    :would_spoil(rival) | :spoiled_by(rival) => rival
  }
}

spec fn clash(one: Entry, other: Entry, atlas: Atlas) -> Bool {
  disqualifies(one.festival, other, atlas) or disqualifies(other.festival, one, atlas)
}

fn find_obstacle(entry: Entry, chosen: [Entry], atlas: Atlas) -> Obstacle? {
  claim (result is not none) == any rival in chosen { clash(rival, entry, atlas) }
  claim if result is some(obstacle) { stands_in_way(obstacle, entry, chosen, atlas) }

  for rival in chosen {
    if lost_to_festival(entry.festival, rival, atlas) is not none { return :would_spoil(rival) }
    if lost_to_festival(rival.festival, entry, atlas) is not none { return :spoiled_by(rival) }
  }

  none
}
