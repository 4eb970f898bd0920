// Sets the recommendation against the entries that have been made, to say what's left to do.

import ./festivals { Entry }
import ./films { Film, Status }
import ./recommendation { LeftOut, Obstacle, Recommendation }
import ./submissions { is_standing, standing_status }

// Advice to withdraw an entry that's still standing. A withdrawal that has happened is recorded in
// `Submission.withdrawn_on`. With no obstacle, the film isn't eligible for the entry.
pub data Withdrawal { entry: Entry, obstacle: Obstacle? }

pub data Kept { entry: Entry, status: Status }

// What the teacher should do. Use this, and not the Recommendation, for what to leave out. Each
// list is in the festivals' order.
pub data Actions {
  withdraw: List<Withdrawal> = [],  // standing entries that weren't chosen
  keep: List<Kept> = [],            // those that were
  enter: List<Entry> = [],          // new entries
  leave_out: List<LeftOut> = [],    // `Recommendation.left_out`, less those to withdraw
}

// The order in which entries are chosen: selected, then submitted, then the rest.
pub fn by_priority(film: Film, entries: [Entry]) -> List<Entry> {
  claim every entry: Entry { result.has(entry) == entries.has(entry) }
  claim result
    == entries.filter(entry => rank(film, entry) == 0)
      + entries.filter(entry => rank(film, entry) == 1)
      + entries.filter(entry => rank(film, entry) == 2)
  claim every j in 0..result.size {
    every i in 0..j { rank(film, result[i]) <= rank(film, result[j]) }
  }

  entries.filter(entry => standing_status(film, entry) == :selected)
    + entries.filter(entry => standing_status(film, entry) == :submitted)
    + entries.filter(entry => not is_standing(film, entry))
}

pub spec fn rank(film: Film, entry: Entry) -> Int {
  match standing_status(film, entry) {
    some(:selected) => 0
    some(:submitted) => 1
    else => 2
  }
}

// `listed` has every category of each festival that isn't over.
pub fn find_actions(film: Film, listed: [Entry], recommendation: Recommendation) -> Actions {
  spec made = listed.filter(entry => is_standing(film, entry))

  // A standing entry is kept if it was chosen, and otherwise withdrawn.
  claim result.keep.map(kept => kept.entry)
    == made.filter(entry => recommendation.entries.has(entry))
  claim every entry in listed {
    if is_standing(film, entry) and recommendation.entries.has(entry) {
      any kept in result.keep { kept.entry == entry }
    }
  }

  claim every kept in result.keep { standing_status(film, kept.entry) == kept.status }
  claim result.withdraw.map(withdrawal => withdrawal.entry)
    == made.filter(entry => not recommendation.entries.has(entry))

  claim every entry in listed {
    if is_standing(film, entry) and not recommendation.entries.has(entry) {
      any withdrawal in result.withdraw { withdrawal.entry == entry }
    }
  }

  claim every withdrawal in result.withdraw {
    if withdrawal.obstacle is some(obstacle) {
      any left in recommendation.left_out {
        left.entry == withdrawal.entry and left.obstacle == obstacle
      }
    } else {
      every left in recommendation.left_out { left.entry != withdrawal.entry }
    }
  }

  claim result.enter == recommendation.entries.filter(entry => not is_standing(film, entry))
  claim result.leave_out
    == recommendation.left_out.filter(left => not is_standing(film, left.entry))

  Recommendation { entries: chosen, left_out } = recommendation
  standing = listed.filter(entry => is_standing(film, entry))
  Actions {
    withdraw: standing.filter(entry => not chosen.has(entry)).map(entry => Withdrawal {
      entry,
      obstacle: left_out.first_where(left => left.entry == entry)?.obstacle,
    }),
    keep: standing
      .filter(entry => chosen.has(entry))
      .filter_map(entry => Kept { entry, status: try standing_status(film, entry) }),
    enter: chosen.filter(entry => not is_standing(film, entry)),
    leave_out: left_out.filter(left => not is_standing(film, left.entry)),
  }
}
