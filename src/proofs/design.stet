// Why a contrast treats twins alike: it's built a whole group at a time, and no group twice.
part of design

spec fn member_weight(member: Effect, group: Group, whole: F64) -> F64 {
  size = if member is :average { whole } else { whole * 0.5 }
  if group.opposed.has(member) { -size } else { size }
}

spec fn are_terms_of(terms: [Term], group: Group, whole: F64) -> Bool {
  terms.size == group.effects.size and every at, term in terms {
    term.effect == group.effects[at]
      and identical(term.weight, member_weight(term.effect, group, whole))
  }
}

// Returns whether the terms treat twins alike, and come from just the first `done` groups.
spec fn is_built_from(
  terms: [Term],
  groups: [Group],
  done: Int,
  all: [Effect],
  trials: [BatchTrial],
) -> Bool {
  keeps_twins_together(terms, all, trials)
    and shares_credit(terms, trials)
    and every term in terms {
      all.has(term.effect)
        and every later, group in groups { later < done or not group.effects.has(term.effect) }
    }
}

// Any weight that's kept is far above this, so half of it can't round to zero.
spec fn is_tiny(whole: F64) -> Bool { whole.abs() < 1e-8 }

proof fn halving(whole: F64) {
  claim identical(-(-whole), whole) and identical(-(-(whole * 0.5)), whole * 0.5)
  claim identical(-whole * 0.5, -(whole * 0.5))
  claim if not is_tiny(whole) {
    whole != 0.0 and -whole != 0.0 and whole * 0.5 != 0.0 and -(whole * 0.5) != 0.0
  }
}

proof fn one_group(terms: [Term], group: Group, whole: F64, all: [Effect], trials: [BatchTrial]) {
  require effects.is_group_of(group, all, trials) and are_terms_of(terms, group, whole)
  require not is_tiny(whole)
  claim shares_credit(terms, trials)
  claim keeps_twins_together(terms, all, trials)

  halving(whole)
}

proof fn adding_a_group(
  had: [Term],
  added: [Term],
  whole: F64,
  groups: [Group],
  done: Size,
  all: [Effect],
  trials: [BatchTrial],
) {
  require effects.are_groups_of(groups, all, trials) and done < groups.size
  require is_built_from(had, groups, done, all, trials)
  require are_terms_of(added, groups[done], whole) and not is_tiny(whole)
  claim is_built_from(had + added, groups, done + 1, all, trials)

  one_group(added, groups[done], whole, all, trials)
  prove every term in had {
    every other in added {
      not effects.are_twins(other.effect, term.effect, trials)
        and not effects.are_twins(term.effect, other.effect, trials)
    }
  }
}

proof fn adding_twins_of_a_shift(
  had: [Term],
  whole_group: [Term],
  added: [Term],
  whole: F64,
  groups: [Group],
  done: Size,
  all: [Effect],
  trials: [BatchTrial],
) {
  require effects.are_groups_of(groups, all, trials) and done < groups.size
  require is_built_from(had, groups, done, all, trials)
  require had.size > 0 and had[0].effect is :average
  require are_terms_of(whole_group, groups[done], whole) and not is_tiny(whole)
  require identical(added, whole_group.filter(term => term.effect is not :shift(_)))
  claim is_built_from(had + added, groups, done + 1, all, trials)

  adding_a_group(had, whole_group, whole, groups, done, all, trials)
}
