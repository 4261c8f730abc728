// Why a ready proposal always finds the tokens that it was aimed at.
part of proposals

pub spec fn Proposals.takes(self, id: ProposalId, token: TokenId) -> Bool {
  @patch_of(id).replacements.has(token)
}

pub spec fn Proposals.adds(self, id: ProposalId, token: TokenId) -> Bool {
  @patch_of(id).value.adds(token)
}

pub spec fn Proposals.applied(self, plan: [ProposalId], text: [Token]) -> [Token] {
  patched_in_turn(text, plan.map(id => @patch_of(id)))
}

// ## What always holds

pub spec fn Proposals.fit(self, text: [Token], ids: Ids) -> Bool {
  @is_sound() and @have_own_ids(text, ids) and @are_anchored(text) and @are_coherent()
}

// No two tokens share an id, in the draft or in any ready proposal, and all have been handed out.
spec fn Proposals.have_own_ids(self, text: [Token], ids: Ids) -> Bool {
  has_distinct_ids(text)
    and (every token in text { ids.has_given(token.id) })
    and (every id: ProposalId {
      if @is_ready(id) { @patch_of(id).value.adds_no_id_twice() }
    })
    and every id: ProposalId {
      every token: TokenId {
        if @is_ready(id) and @adds(id, token) {
          ids.has_given(token) and not has_id(text, token) and every other: ProposalId {
            if @is_ready(other) and @adds(other, token) { other == id }
          }
        }
      }
    }
}

// Each token that a ready proposal takes is in the draft, or is added by one that it builds on.
spec fn Proposals.are_anchored(self, text: [Token]) -> Bool {
  opaque
  every group: SpecSet<ProposalId> {
    if @is_whole(group) { @is_anchored(group, text) }
  }
}

spec fn Proposals.is_anchored(self, group: SpecSet<ProposalId>, text: [Token]) -> Bool {
  every id: ProposalId {
    every token: TokenId {
      if group.has(id) and @takes(id, token) and not has_id(text, token) {
        any base: ProposalId { group.has(base) and base != id and @adds(base, token) }
      }
    }
  }
}

proof fn group_is_anchored(proposals: Proposals, text: [Token], group: SpecSet<ProposalId>) {
  require proposals.are_anchored(text), proposals.is_whole(group)
  claim proposals.is_anchored(group, text)
}

// ## Previews

// Whether each step of the plan finds every token that it takes, when its turn comes.
pub spec fn Proposals.find_their_tokens(self, plan: [ProposalId], text: [Token]) -> Bool {
  every i, id in plan {
    @patch_of(id).value.takes_only_from(@applied(plan[..i], text))
  }
}

// Whether `after` is the text less all that the plan takes, and with all else that it adds.
spec fn Proposals.leave(self, plan: [ProposalId], text: [Token], after: [Token]) -> Bool {
  has_distinct_ids(after)
    and (every token in after {
      text.has(token) or any id in plan { @patch_of(id).value.adds_token(token) }
    })
    and every token: TokenId {
      has_id(after, token)
        == ((has_id(text, token) or any id in plan { @adds(id, token) })
          and every id in plan { not @takes(id, token) })
    }
}

pub proof fn plan_applies(proposals: Proposals, text: [Token], ids: Ids, plan: [ProposalId]) {
  require proposals.fit(text, ids), proposals.is_plan(plan)
  claim proposals.find_their_tokens(plan, text)
  claim proposals.leave(plan, text, proposals.applied(plan, text))

  last = plan.last() else return
  earlier = plan[..plan.size - 1]
  plan_applies(proposals, text, ids, earlier)
  last_step_applies(proposals, text, ids, plan, proposals.applied(earlier, text))
  prove plan.map(id => proposals.patch_of(id))[..plan.size - 1]
    == earlier.map(id => proposals.patch_of(id))
  prove proposals.applied(plan, text)
    == patched(proposals.applied(earlier, text), proposals.patch_of(last).value)
  prove every i in 0..plan.size { plan[..i] == earlier[..i] }
}

proof fn last_step_applies(
  proposals: Proposals,
  text: [Token],
  ids: Ids,
  plan: [ProposalId],
  so_far: [Token],
) {
  require plan.size > 0, proposals.fit(text, ids), proposals.is_plan(plan)
  require proposals.leave(plan[..plan.size - 1], text, so_far)

  spec patch = proposals.patch_of(plan[plan.size - 1]).value
  claim patch.takes_only_from(so_far)
  claim proposals.leave(plan, text, patched(so_far, patch))

  earlier = plan[..plan.size - 1]
  last = plan[plan.size - 1]
  group_is_anchored(proposals, text, SpecSet.of(plan))
  group_is_anchored(proposals, text, SpecSet.of(earlier))
  prove every token: TokenId {
    if proposals.takes(last, token) { has_id(so_far, token) }
  }

  prove every token: TokenId {
    if proposals.adds(last, token) {
      not has_id(so_far, token) and every id in plan { not proposals.takes(id, token) }
    }
  }

  what_a_patch_leaves(so_far, patch)
  ids_stay_distinct(so_far, patch)
}

// ## Each kind of change keeps it so

pub proof fn fit_after_drop(
  now: Proposals,
  before: Proposals,
  text: [Token],
  ids: Ids,
  id: ProposalId,
) {
  require before.fit(text, ids), now.is_sound(), now.has_dropped(id, before)
  claim now.fit(text, ids)

  collisions_are_not_new(now, before, none)
  prove now.are_coherent()
  prove every group: SpecSet<ProposalId> {
    if now.is_whole(group) { now.is_anchored(group, text) }
  } by {
    group_is_anchored(before, text, group)
  }
}

pub proof fn fit_after_edit(
  now: Proposals,
  before: Proposals,
  text: [Token],
  ids: Ids,
  later: Ids,
  patch: Patch,
) {
  require before.fit(text, ids), later.follows(ids), now.is_sound(), now.has_only_sent_back(before)
  require patch.takes_only_from(text), patch.adds_only_new(ids, later), patch.adds_no_id_twice()
  require every id: ProposalId {
    if now.is_ready(id) { are_apart(patch, before.patch_of(id).value) }
  }

  claim now.fit(patched(text, patch), later)

  collisions_are_not_new(now, before, none)
  what_a_patch_leaves(text, patch)

  ids_stay_distinct(text, patch)
  prove now.have_own_ids(patched(text, patch), later)
  prove every group: SpecSet<ProposalId> {
    if now.is_whole(group) { now.is_anchored(group, patched(text, patch)) }
  } by {
    group_is_anchored(before, text, group)
  }
}

pub proof fn fit_after_accept(
  now: Proposals,
  before: Proposals,
  text: [Token],
  ids: Ids,
  plan: [ProposalId],
  after: [Token],
) {
  require before.fit(text, ids), before.is_plan(plan), before.leave(plan, text, after)
  require now.is_sound(), now.has_accepted(plan, before)
  claim now.fit(after, ids)

  collisions_are_not_new(now, before, none)
  prove now.have_own_ids(after, ids)
  prove every group: SpecSet<ProposalId> {
    if now.is_whole(group) { now.is_anchored(group, after) }
  } by {
    group_is_anchored(before, text, group.union(SpecSet.of(plan)))
  }
}

// `seen` is the preview of `plan`, which the new patch was written against.
pub proof fn fit_after_put(
  now: Proposals,
  before: Proposals,
  text: [Token],
  ids: Ids,
  later: Ids,
  id: ProposalId,
  proposal: Proposal,
  patch: Patch,
  plan: [ProposalId],
  seen: [Token],
) {
  require before.fit(text, ids),
    later.follows(ids),
    now.is_sound(),
    now.has_put(id, proposal, patch, before)
  require before.leave(plan, text, seen),
    before.covers(plan, if proposal.builds_on is some(base) { [base] } else { [] }),
    not plan.has(id)
  require patch.takes_only_from(seen), patch.adds_only_new(ids, later), patch.adds_no_id_twice()
  require before.is_plan(plan)
  claim now.fit(text, later)

  prove now.are_coherent() by {
    collisions_are_not_new(now, before, id)
    new_proposal_is_coherent(now, before, id, proposal, patch, plan)
  }

  // Its tokens all have new ids, so it shares none with the text or another proposal.
  prove every token: TokenId {
    if now.adds(id, token) { later.has_given(token) and not ids.has_given(token) }
  }

  prove now.have_own_ids(text, later)
  prove every group: SpecSet<ProposalId> {
    if now.is_whole(group) { now.is_anchored(group, text) }
  } by {
    group_is_anchored(before, text, group.without(id))
    if group.has(id) and proposal.builds_on is some(base) and before.is_ready(base) {
      whole_group_has_bases(before, group.without(id), base)
    }

    if proposal.builds_on is some(base) { rests_on_only_ready(before, base) }
    prove if group.has(id) {
      every step in plan { group.without(id).has(step) }
    }
  }
}
