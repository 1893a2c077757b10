// Decides which saves to delete, across all the pieces.
import ./history { History, Save, bytes_in }
import ./ranking { Ranked, Rules, real_bytes }

pub type Plan {
  pub readonly doomed: List<Ranked>,
  pub readonly kept: List<Ranked>,
  pub readonly allowance: Int,
}
  claim every ranked in @doomed { not ranked.is_protected() }

  // Deleting goes by name, so no name is in both lists, or in either twice.
  claim every name: Text { count_named(@doomed, name) + count_named(@kept, name) <= 1 }

  // What stays fits, unless there's nothing left that may be deleted.
  claim total_charge(@kept) <= @allowance or @kept.all(ranked => ranked.is_protected())

  // It wouldn't have fitted without the last deletion.
  claim if @doomed.last() is some(last) { total_charge(@kept) + last.save.size > @allowance }

  // No save is deleted before one that's worth less, or while one stays.
  claim every later in 0..@doomed.size {
    every earlier in 0..later { @doomed[earlier].worth() <= @doomed[later].worth() }
  }

  claim every doomed in @doomed {
    every kept in @kept { doomed.worth() <= kept.worth() }
  }

  // A real save is only deleted if the real saves are too large by themselves.
  claim if @doomed.last() is some(last) and not last.is_empty() {
    real_bytes(@kept) + last.save.size > @allowance
  }

spec fn count_named(saves: [Ranked], name: Text) -> Int {
  saves.count(ranked => ranked.save.name == name)
}

pub spec fn Plan.dooms(self, name: Str) -> Bool {
  any ranked in @doomed { ranked.save.name == name }
}

pub spec fn Plan.has(self, save: Save) -> Bool {
  (any ranked in @doomed { ranked.save == save }) or any ranked in @kept { ranked.save == save }
}

pub proof fn Plan.kept_names_differ(self) {
  claim @kept.all_distinct(ranked => ranked.save.name)

  prove every at in 0..@kept.size { count_named(@kept[..at], @kept[at].save.name) == 0 }
}

// The bytes that a save takes from the allowance. An empty one that can't be deleted takes none,
// or a real one would have to make room for it.
fn charge(ranked: Ranked) -> Size {
  claim result == if ranked.is_empty() and ranked.is_protected() { 0 } else { ranked.save.size }

  if ranked.reason is :newest_but_empty { 0 } else { ranked.save.size }
}

pub fn Plan.kept_size(self) -> Int { @kept.sum(ranked => charge(ranked)) }

spec fn total_charge(saves: [Ranked]) -> Int { saves.sum(ranked => charge(ranked)) }

fn cut_to_fit(saves: [Ranked], allowance: Int) -> Plan {
  proved require every name: Text { count_named(saves, name) <= 1 }
  claim is_permutation(result.doomed + result.kept, saves) and result.allowance == allowance

  var sorted = saves.sorted_by(ranked => ranked.worth())
  var total = sorted.sum(ranked => charge(ranked)), cut = 0
  while cut < sorted.size and total > allowance and not sorted[cut].is_protected() {
    invariant total == total_charge(sorted[cut..])

    total -= charge(sorted[cut])
    cut += 1
  }

  prove if cut > 0 and not sorted[cut - 1].is_empty() {
    every kept in sorted[cut..] { kept.reason is not :empty }
  }

  Plan { doomed: copy sorted[..cut], kept: copy sorted[cut..], allowance }
}

// Whether no save that must stay has this name.
pub spec fn may_go(name: Str, histories: [History], rules: Rules, now: Moment) -> Bool {
  every history in histories {
    every save in history.saves() {
      if ranking.must_stay(save, history, rules, now) { save.name != name }
    }
  }
}

// Whether a save that has this name has to compete for room. A real one only competes with others.
pub spec fn is_short_of_room(name: Str, histories: [History], allowance: Int) -> Bool {
  histories.sum(history => bytes_in(history.real_saves())) > allowance
    or (histories.sum(history => bytes_in(history.saves())) > allowance
      and any history in histories { history.empties.any(save => save.name == name) })
}

fn rank_all(histories: [History], rules: Rules, now: Moment) -> List<Ranked> {
  claim result == histories.flat_map(history => ranking.rank(history, rules, now))
  claim every history in histories {
    every save in history.saves() {
      (any ranked in result { ranked.save == save })
        and if ranking.must_stay(save, history, rules, now) {
          ranking.is_protected_in(result, save)
        }
    }
  }

  claim every name: Text {
    count_named(result, name) == histories.sum(history => history.count_named(name))
  }

  claim result.sum(ranked => ranked.save.size)
    == histories.sum(history => bytes_in(history.saves()))
  claim real_bytes(result) == histories.sum(history => bytes_in(history.real_saves()))

  histories.flat_map(history => ranking.rank(history, rules, now))
}

pub fn decide(histories: [History], rules: Rules, now: Moment, allowance: Int) -> Plan {
  proved require history.have_unique_names(histories)

  // The plan is about just these saves, as these rules rank them, and about this allowance.
  claim result.allowance == allowance
  claim is_permutation(
    result.doomed + result.kept,
    histories.flat_map(history => ranking.rank(history, rules, now)),
  )

  claim every history in histories {
    every save in history.saves() { result.has(save) }
  }

  // However small the allowance, a save that must stay is kept, and its name isn't doomed.
  claim every history in histories {
    every save in history.saves() {
      if ranking.must_stay(save, history, rules, now) { ranking.is_protected_in(result.kept, save) }
    }
  }

  claim every doomed in result.doomed { may_go(doomed.save.name, histories, rules, now) }

  // Nothing is doomed if the saves fit, and no real one is if the real ones do.
  claim every doomed in result.doomed { is_short_of_room(doomed.save.name, histories, allowance) }

  // Only saves that must stay are kept beyond the allowance.
  claim total_charge(result.kept) <= allowance or every kept in result.kept {
    any history in histories { ranking.must_stay(kept.save, history, rules, now) }
  }

  saves = rank_all(histories, rules, now)
  plan = cut_to_fit(saves, allowance)
  prove every ranked in saves {
    plan.has(ranked.save) and if ranked.is_protected() { plan.kept.has(ranked) }
  }

  proof no_name_is_shared(plan)
  proof doomed_lacked_room(plan, saves)
  prove every ranked in saves {
    if ranked.is_empty() {
      any history in histories { history.empties.any(save => save.name == ranked.save.name) }
    }
  }

  prove every doomed in plan.doomed { saves.has(doomed) }
  plan
}

proof fn no_name_is_shared(plan: Plan) {
  claim every doomed in plan.doomed {
    every kept in plan.kept { doomed.save.name != kept.save.name }
  }

  prove every doomed in plan.doomed { count_named(plan.doomed, doomed.save.name) >= 1 }
}

proof fn doomed_lacked_room(plan: Plan, saves: [Ranked]) {
  require is_permutation(plan.doomed + plan.kept, saves)
  claim plan.doomed.is_empty() or saves.sum(ranked => ranked.save.size) > plan.allowance
  claim every doomed in plan.doomed { doomed.is_empty() or real_bytes(saves) > plan.allowance }

  if plan.doomed.last() is some(last) {
    prove plan.doomed.sum(ranked => ranked.save.size) >= last.save.size
    prove last.is_empty() or real_bytes(plan.doomed) >= last.save.size
  }
}
