// The terms that the claims in proposals.stet use, and the lemmas about them.
part of proposals

// ## One proposal

spec fn Proposals.status_of(self, id: ProposalId) -> Status? { @rows.row(id)?.status }

pub spec fn Proposals.is_ready(self, id: ProposalId) -> Bool { @status_of(id) is some(:ready) }

pub spec fn Proposals.is_accepted(self, id: ProposalId) -> Bool {
  @status_of(id) is some(:accepted)
}

pub spec fn Proposals.needs_rework(self, id: ProposalId) -> Bool {
  @status_of(id) is some(:needs_rework(_))
}

pub spec fn Proposals.is_open(self, id: ProposalId) -> Bool { @is_ready(id) or @needs_rework(id) }

spec fn Proposals.are_open(self, ids: [ProposalId]) -> Bool {
  every id in ids { @is_open(id) }
}

pub spec fn Proposals.author_of(self, id: ProposalId) -> Text? { @rows.row(id)?.author }

pub spec fn Proposals.base_of(self, id: ProposalId) -> ProposalId? { @rows.row(id)?.builds_on }

pub spec fn Proposals.has_lost_base(self, id: ProposalId) -> Bool {
  @base_of(id) is some(base) and @needs_rework(base)
}

// Whether it's ready, and waits for no other.
spec fn Proposals.is_next(self, id: ProposalId) -> Bool {
  @is_ready(id) and if @base_of(id) is some(base) { @is_accepted(base) }
}

spec fn Proposals.has_patch(self, id: ProposalId) -> Bool { @patches.row(id) is not none }

pub spec fn Proposals.patch_of(self, id: ProposalId) -> Frozen<Patch> {
  @patches.row(id) else Frozen.of(Patch {})
}

spec fn Proposals.lists_overlap(self, a: ProposalId, b: ProposalId) -> Bool {
  @overlaps.row((a, b)) is not none
}

pub spec fn Proposals.overlap(self, a: ProposalId, b: ProposalId) -> Bool {
  a != b and not are_apart(@patch_of(a).value, @patch_of(b).value)
}

// ## What always holds

// The tables agree with each other, and whatever a ready proposal builds on is ready or accepted.
pub spec fn Proposals.is_sound(self) -> Bool {
  @has_sound_tables() and every id: ProposalId {
    if @is_ready(id) and @base_of(id) is some(base) { @is_ready(base) or @is_accepted(base) }
  }
}

spec fn Proposals.has_sound_tables(self) -> Bool {
  @has_exact_overlaps() and every id: ProposalId {
    @has_patch(id) == @is_ready(id) and (@rows.row(id) is none or id <= @rows.size())
  }
}

spec fn Proposals.has_exact_overlaps(self) -> Bool {
  every a: ProposalId {
    every b: ProposalId {
      @lists_overlap(a, b) == (@has_patch(a) and @has_patch(b) and @overlap(a, b))
    }
  }
}

// ## Plans

// Each is ready, and comes once, after any ready proposal that it builds on.
pub spec fn Proposals.is_in_order(self, plan: [ProposalId]) -> Bool {
  every i, id in plan {
    @is_ready(id)
      and (every j in 0..i { plan[j] != id })
      and if @base_of(id) is some(base) and @is_ready(base) {
        any j in 0..i { plan[j] == base }
      }
  }
}

spec fn Proposals.lists_no_overlap(self, plan: [ProposalId]) -> Bool {
  every a in plan {
    every b in plan { not @lists_overlap(a, b) }
  }
}

pub spec fn Proposals.is_plan(self, plan: [ProposalId]) -> Bool {
  @is_in_order(plan) and every a in plan {
    every b in plan { not @overlap(a, b) }
  }
}

// Whether the plan has the selected proposals that are ready, all that they build on, and no
// others.
pub spec fn Proposals.covers(self, plan: [ProposalId], selection: [ProposalId]) -> Bool {
  every step: ProposalId {
    plan.has(step) == any id in selection { @rests_on(id, step) }
  }
}

// Whether `id` is ready, and is `base` or builds on it through a chain of ready proposals.
pub spec fn Proposals.rests_on(self, id: ProposalId, base: ProposalId) -> Bool {
  opaque
  @is_ready(id) and every group: SpecSet<ProposalId> {
    if @is_whole(group) and group.has(id) { group.has(base) }
  }
}

// A group of ready proposals is whole if it has every ready one that they build on.
spec fn Proposals.is_whole(self, group: SpecSet<ProposalId>) -> Bool {
  every id: ProposalId {
    if group.has(id) {
      @is_ready(id) and if @base_of(id) is some(base) and @is_ready(base) { group.has(base) }
    }
  }
}

spec fn Proposals.is_lineage(self, steps: [ProposalId]) -> Bool {
  steps.size > 0
    and (every step in steps { @is_ready(step) })
    and (every i in 1..steps.size { @base_of(steps[i]) == steps[i - 1] })
    and if @base_of(steps[0]) is some(base) { not @is_ready(base) }
}

// ## Changes

// Whether the proposal can be added as it is.
pub spec fn Proposals.can_bear(self, proposal: Proposal) -> Bool {
  proposal.status is :ready
    and if proposal.builds_on is some(base) { @is_ready(base) or @is_accepted(base) }
}

// Whether a proposal is ready only if it was before, with the same base and the same patch.
spec fn Proposals.has_kept(self, id: ProposalId, before: Proposals) -> Bool {
  if @is_ready(id) {
    before.is_ready(id)
      and @base_of(id) == before.base_of(id)
      and identical(@patch_of(id), before.patch_of(id))
  }
}

pub spec fn Proposals.has_dropped(self, id: ProposalId, before: Proposals) -> Bool {
  before.is_open(id)
    and @status_of(id) is some(:rejected | :withdrawn)
    and every other: ProposalId { other == id or @is_same_or_sent_back(other, before) }
}

pub spec fn Proposals.has_put(
  self,
  id: ProposalId,
  proposal: Proposal,
  patch: Patch,
  before: Proposals,
) -> Bool {
  @is_ready(id)
    and @base_of(id) == proposal.builds_on
    and identical(@patch_of(id).value, patch)
    and every other: ProposalId {
      @is_accepted(other) == before.is_accepted(other)
        and (other == id or @is_same_or_sent_back(other, before))
        and not (@is_ready(other) and @base_of(other) == id)
    }
}

// Whether a proposal is as it was, except that it may have been sent back.
spec fn Proposals.is_same_or_sent_back(self, id: ProposalId, before: Proposals) -> Bool {
  @has_kept(id, before)
    and @base_of(id) == before.base_of(id)
    and (@status_of(id) == before.status_of(id) or (before.is_open(id) and @needs_rework(id)))
}

pub spec fn Proposals.has_only_sent_back(self, before: Proposals) -> Bool {
  every id: ProposalId { @is_same_or_sent_back(id, before) }
}

// Whether nothing has been sent back without all that build on it.
spec fn Proposals.has_left_no_orphan(self, before: Proposals) -> Bool {
  @has_sound_tables() and @has_only_sent_back(before) and every id: ProposalId {
    if @is_ready(id) and @base_of(id) is some(base) and before.is_ready(base) { @is_ready(base) }
  }
}

// Whether these proposals have been sent back, with all that build on them and no others.
spec fn Proposals.has_sent_back(self, ids: [ProposalId], before: Proposals) -> Bool {
  @has_left_no_orphan(before) and every id: ProposalId {
    if @is_ready(id) {
      not ids.has(id)
    } else {
      not before.is_ready(id) or ids.has(id) or @has_lost_base(id)
    }
  }
}

spec fn Proposals.has_sent_back_built_on(self, base: ProposalId, before: Proposals) -> Bool {
  @has_left_no_orphan(before) and every id: ProposalId {
    if @is_ready(id) {
      @base_of(id) != base
    } else {
      not before.is_ready(id) or @base_of(id) == base or @has_lost_base(id)
    }
  }
}

// Whether the plan has been accepted. Another proposal stays ready unless it overlaps a step of the
// plan or has lost its base, and then it needs rework.
pub spec fn Proposals.has_accepted(self, plan: [ProposalId], before: Proposals) -> Bool {
  every id: ProposalId {
    if plan.has(id) {
      @is_accepted(id)
    } else {
      @is_same_or_sent_back(id, before)
        and @is_ready(id)
          == (before.is_ready(id)
            and not @has_lost_base(id)
            and every step in plan { not before.overlap(step, id) })
    }
  }
}

// Revising a proposal doesn't disturb a plan that it isn't in.
proof fn plan_stays_ready(
  now: Proposals,
  before: Proposals,
  plan: [ProposalId],
  revised: ProposalId,
) {
  require before.is_sound(),
    before.is_in_order(plan),
    before.is_open(revised),
    not plan.has(revised)
  require now.has_sent_back_built_on(revised, before)
  claim every id in plan { now.is_ready(id) }

  last = plan.last() else return
  plan_stays_ready(now, before, plan[..plan.size - 1], revised)
  prove if before.base_of(last) is some(base) {
    now.is_accepted(base) or plan[..plan.size - 1].has(base)
  }
}

// Accepting the first steps of a plan doesn't send the next one back.
proof fn next_step_is_ready(now: Proposals, before: Proposals, plan: [ProposalId], at: Int) {
  require 0 <= at < plan.size,
    before.is_sound(),
    before.is_in_order(plan),
    before.lists_no_overlap(plan)
  require now.has_accepted(plan[..at], before)
  claim now.is_next(plan[at])
}

proof fn acceptances_add_up(
  first: Proposals,
  middle: Proposals,
  last: Proposals,
  plan: [ProposalId],
  at: Int,
) {
  require 0 <= at < plan.size, middle.is_ready(plan[at])
  require middle.has_accepted(plan[..at], first), last.has_accepted([plan[at]], middle)
  claim last.has_accepted(plan[..at + 1], first)
}

proof fn order_can_grow(proposals: Proposals, plan: [ProposalId], id: ProposalId) {
  require proposals.is_in_order(plan), proposals.is_ready(id)
  require if proposals.base_of(id) is some(base) and proposals.is_ready(base) { plan.has(base) }
  claim plan.has(id) or proposals.is_in_order(plan + [id])
}

proof fn lineage_has_what_it_rests_on(proposals: Proposals, steps: [ProposalId]) {
  require proposals.is_lineage(steps)
  claim every base: ProposalId {
    steps.has(base) == proposals.rests_on(steps[steps.size - 1], base)
  }

  prove proposals.is_whole(SpecSet.of(steps))
  prove every group: SpecSet<ProposalId> {
    if proposals.is_whole(group) and group.has(steps[steps.size - 1]) {
      every step in steps { group.has(step) }
    }
  } by {
    whole_group_has_lineage(proposals, steps, group)
  }
}

proof fn whole_group_has_lineage(
  proposals: Proposals,
  steps: [ProposalId],
  group: SpecSet<ProposalId>,
) {
  require proposals.is_lineage(steps), proposals.is_whole(group), group.has(steps[steps.size - 1])
  claim every step in steps { group.has(step) }

  if steps.size > 1 {
    whole_group_has_lineage(proposals, steps[..steps.size - 1], group)
  }
}

proof fn whole_group_has_bases(proposals: Proposals, group: SpecSet<ProposalId>, id: ProposalId) {
  require proposals.is_whole(group), group.has(id)
  claim every base: ProposalId {
    if proposals.rests_on(id, base) { group.has(base) }
  }
}

proof fn rests_on_only_ready(proposals: Proposals, id: ProposalId) {
  claim proposals.rests_on(id, id) == proposals.is_ready(id)
  claim every base: ProposalId {
    if proposals.rests_on(id, base) { proposals.is_ready(id) }
  }
}
