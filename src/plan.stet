// Decides which saves to delete, across all the pieces.
import ./history { History }
import ./ranking { Ranked, Rules }

// Both lists run from the save that's worth least to the one that's worth most.
pub type Plan { pub readonly doomed: List<Ranked>, pub readonly kept: List<Ranked> }
  claim every ranked in @doomed { not ranked.is_protected() }

// The bytes that a save takes from the allowance. An empty one that can't be deleted takes none,
// or a real one would have to make room for it.
fn charge(ranked: Ranked) -> Size {
  if ranked.reason is :newest_but_empty { 0 } else { ranked.save.size }
}

pub fn Plan.kept_size(self) -> Int { @kept.sum(ranked => charge(ranked)) }

spec fn total_charge(saves: [Ranked]) -> Int { saves.sum(ranked => charge(ranked)) }

spec fn real_bytes(saves: [Ranked]) -> Int {
  saves.sum(ranked => if ranked.is_empty() { 0 } else { ranked.save.size })
}

fn cut_to_fit(saves: [Ranked], allowance: Int) -> Plan {
  claim is_permutation(result.doomed + result.kept, saves)

  // What stays fits, unless there's nothing left that may be deleted.
  claim total_charge(result.kept) <= allowance or result.kept.all(ranked => ranked.is_protected())

  // It wouldn't have fitted without the last deletion.
  claim if result.doomed.last() is some(last) {
    total_charge(result.kept) + last.save.size > allowance
  }

  // No save is deleted while one that's worth less stays.
  claim every doomed in result.doomed {
    every kept in result.kept { doomed.worth() <= kept.worth() }
  }

  // A real save is only deleted if the real saves are too large by themselves.
  claim if result.doomed.last() is some(last) and not last.is_empty() {
    real_bytes(result.kept) + last.save.size > allowance
  }

  var sorted = saves.sorted_by(ranked => ranked.worth())
  var total = sorted.sum(ranked => charge(ranked)), cut = 0
  while cut < sorted.size and total > allowance and not sorted[cut].is_protected() {
    invariant total == total_charge(sorted[cut..])

    total -= charge(sorted[cut])
    cut += 1
  }

  prove if cut > 0 and not sorted[cut - 1].is_empty() {
    every kept in sorted[cut..] { kept.reason is not :empty }
  }

  Plan { doomed: copy sorted[..cut], kept: copy sorted[cut..] }
}

pub fn decide(histories: [History], rules: Rules, now: Moment, allowance: Int) -> Plan {
  // However small the allowance, each piece keeps the saves that must stay.
  claim every history in histories {
    every save in history.saves() {
      if ranking.must_stay(save, history, rules, now) { ranking.is_protected_in(result.kept, save) }
    }
  }

  cut_to_fit(histories.flat_map(history => ranking.rank(history, rules, now)), allowance)
}
