// Why proposals that don't collide give the same text in any order.
part of proposals

// **Any order.** Two plans with the same proposals give the same text.
pub proof fn plans_agree(
  proposals: Proposals,
  text: [Token],
  ids: Ids,
  a: [ProposalId],
  b: [ProposalId],
) {
  require proposals.fit(text, ids), proposals.is_plan(a), proposals.is_plan(b)
  require every id: ProposalId { a.has(id) == b.has(id) }
  claim proposals.applied(a, text) == proposals.applied(b, text)
  decreases a.size

  // The last step of `a` can be moved to the end of `b`.
  last = a.last() else {
    prove b.first() is none
    return
  }

  earlier = a[..a.size - 1]
  at = b.find(last) else return
  prove every id in earlier { proposals.base_of(id) != last }
  plan_can_lose_a_leaf(proposals, b, at)
  plans_agree(proposals, text, ids, earlier, b.without(at))
  prove every i in at + 1..b.size { proposals.commute(last, b[i]) } by {
    takes_nothing_from_outside(proposals, text, ids, earlier, b[i], last)
    takes_nothing_from_outside(proposals, text, ids, b[..at + 1], last, b[i])
  }

  step_can_wait(proposals, text, b, at)
  last_step_comes_last(proposals, text, a)
}

// These are the conditions of `order_does_not_matter`.
spec fn Proposals.commute(self, a: ProposalId, b: ProposalId) -> Bool {
  (first, second) = (@patch_of(a).value, @patch_of(b).value)
  are_apart(first, second) and not builds_on(first, second) and not builds_on(second, first)
}

proof fn takes_nothing_from_outside(
  proposals: Proposals,
  text: [Token],
  ids: Ids,
  plan: [ProposalId],
  inside: ProposalId,
  outside: ProposalId,
) {
  require proposals.fit(text, ids), proposals.is_in_order(plan)
  require plan.has(inside), not plan.has(outside), proposals.is_ready(outside)
  claim not builds_on(proposals.patch_of(inside).value, proposals.patch_of(outside).value)

  group_is_anchored(proposals, text, SpecSet.of(plan))
  prove every token: TokenId {
    not (proposals.takes(inside, token) and proposals.adds(outside, token))
  }
}

proof fn plan_can_lose_a_leaf(proposals: Proposals, plan: [ProposalId], at: Int) {
  require 0 <= at < plan.size, proposals.is_plan(plan)
  require every id in plan { id == plan[at] or proposals.base_of(id) != plan[at] }
  claim proposals.is_plan(plan.without(at))
  claim every id: ProposalId {
    plan.without(at).has(id) == (plan.has(id) and id != plan[at])
  }
}

proof fn step_can_wait(proposals: Proposals, text: [Token], plan: [ProposalId], at: Int) {
  require 0 <= at < plan.size, every i in at + 1..plan.size { proposals.commute(plan[at], plan[i]) }
  claim proposals.applied(plan, text)
    == patched(proposals.applied(plan.without(at), text), proposals.patch_of(plan[at]).value)

  earlier = plan[..plan.size - 1]
  last_step_comes_last(proposals, text, plan)
  if at == earlier.size { return }

  step_can_wait(proposals, text, earlier, at)
  order_does_not_matter(
    proposals.applied(earlier.without(at), text),
    proposals.patch_of(plan[at]).value,
    proposals.patch_of(plan[plan.size - 1]).value,
  )
}

proof fn last_step_comes_last(proposals: Proposals, text: [Token], plan: [ProposalId]) {
  require plan.size > 0
  claim proposals.applied(plan, text) == patched(
    proposals.applied(plan[..plan.size - 1], text),
    proposals.patch_of(plan[plan.size - 1]).value,
  )
}

// ## Accepting one of a compatible set

// `joint` is the plan for a selection, and `accepted` is a part of it.
pub proof fn rest_stays_compatible(
  now: Proposals,
  before: Proposals,
  selection: [ProposalId],
  joint: [ProposalId],
  accepted: [ProposalId],
) {
  require before.is_sound(),
    before.are_compatible(selection),
    before.is_plan(joint),
    before.covers(joint, selection)
  require now.has_accepted(accepted, before), every id in accepted { joint.has(id) }
  claim now.are_compatible(selection)

  rest_stays_ready(now, before, joint, accepted)
  collisions_are_not_new(now, before, none)
  prove every id in selection { now.is_ready(id) or now.is_accepted(id) } by {
    rests_on_only_ready(before, id)
  }
}

proof fn rest_stays_ready(
  now: Proposals,
  before: Proposals,
  joint: [ProposalId],
  accepted: [ProposalId],
) {
  require before.is_sound(), before.is_in_order(joint), now.has_accepted(accepted, before)
  require every step in accepted {
    every id in joint { not before.overlap(step, id) }
  }

  claim every id in joint { accepted.has(id) or now.is_ready(id) }

  last = joint.last() else return
  rest_stays_ready(now, before, joint[..joint.size - 1], accepted)
  prove if before.base_of(last) is some(base) {
    before.is_accepted(base) or joint[..joint.size - 1].has(base)
  }
}

// `rest` is the plan for the same selection afterwards.
pub proof fn rest_gives_the_same_text(
  now: Proposals,
  before: Proposals,
  text: [Token],
  ids: Ids,
  selection: [ProposalId],
  joint: [ProposalId],
  accepted: [ProposalId],
  rest: [ProposalId],
) {
  require before.fit(text, ids), before.is_plan(joint), before.covers(joint, selection)
  require before.is_plan(accepted), every id in accepted { joint.has(id) }
  require now.is_sound(),
    now.has_accepted(accepted, before),
    now.is_plan(rest),
    now.covers(rest, selection)
  claim now.applied(rest, before.applied(accepted, text)) == before.applied(joint, text)

  both = accepted + rest
  rest_stays_ready(now, before, joint, accepted)
  plans_can_be_joined(now, before, accepted, rest)
  prove every id in rest { joint.has(id) } by {
    prove every selected in selection {
      if now.rests_on(selected, id) { before.rests_on(selected, id) }
    } by {
      bases_are_not_new(now, before, none, selected, id)
    }
  }

  prove every selected in selection {
    every id: ProposalId {
      if before.rests_on(selected, id) { both.has(id) }
    }
  } by {
    if before.is_ready(selected) {
      prove joint.has(selected)
      whole_group_has_bases(before, SpecSet.of(both), selected)
    }
  }

  plans_agree(before, text, ids, both, joint)
  plans_apply_in_turn(now, before, text, accepted, rest)
}

proof fn plans_can_be_joined(
  now: Proposals,
  before: Proposals,
  accepted: [ProposalId],
  rest: [ProposalId],
) {
  require now.is_sound(),
    now.has_accepted(accepted, before),
    before.is_in_order(accepted),
    now.is_in_order(rest)
  claim before.is_in_order(accepted + rest)

  last = rest.last() else return
  earlier = rest[..rest.size - 1]
  plans_can_be_joined(now, before, accepted, earlier)
  order_can_grow(before, accepted + earlier, last)
  prove accepted + rest == accepted + earlier + [last]
}

proof fn plans_apply_in_turn(
  now: Proposals,
  before: Proposals,
  text: [Token],
  first: [ProposalId],
  rest: [ProposalId],
) {
  require every id in rest { identical(now.patch_of(id), before.patch_of(id)) }
  claim now.applied(rest, before.applied(first, text)) == before.applied(first + rest, text)

  if rest.is_empty() { return }
  plans_apply_in_turn(now, before, text, first, rest[..rest.size - 1])
}
