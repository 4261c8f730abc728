// What it means for proposals to collide, and why none collides with itself.
part of proposals

pub spec fn Proposals.collide(self, a: ProposalId, b: ProposalId) -> Bool {
  any x: ProposalId {
    any y: ProposalId { @rests_on(a, x) and @rests_on(b, y) and @overlap(x, y) }
  }
}

pub spec fn Proposals.are_compatible(self, selection: [ProposalId]) -> Bool {
  every a in selection {
    (@is_ready(a) or @is_accepted(a)) and every b in selection { not @collide(a, b) }
  }
}

spec fn Proposals.has_lineages(self, lineages: Map<ProposalId, List<ProposalId>>) -> Bool {
  (every id: ProposalId { lineages.has(id) == @is_ready(id) }) and every id, steps in lineages {
    (every step in steps { @is_ready(step) })
      and every step: ProposalId { steps.has(step) == @rests_on(id, step) }
  }
}

spec fn Proposals.has_overlaps(self, overlaps: Map<ProposalId, List<ProposalId>>) -> Bool {
  (every id: ProposalId { overlaps.has(id) == @is_ready(id) }) and every id, others in overlaps {
    every other: ProposalId { others.has(other) == @lists_overlap(id, other) }
  }
}

// So every proposal that's ready can be previewed by itself.
spec fn Proposals.are_coherent(self) -> Bool {
  opaque
  every id: ProposalId { not @collide(id, id) }
}

spec fn Proposals.ids(self) -> [ProposalId] { @rows.entries().map(entry => entry.0) }

// Whether each ready proposal but `new` is as it was before, and doesn't build on `new`.
spec fn Proposals.have_gained_only(self, new: ProposalId?, before: Proposals) -> Bool {
  every id: ProposalId {
    if @is_ready(id) and new != id {
      @has_kept(id, before) and (new is none or @base_of(id) != new)
    }
  }
}

proof fn bases_are_not_new(
  now: Proposals,
  before: Proposals,
  new: ProposalId?,
  id: ProposalId,
  base: ProposalId,
) {
  require now.have_gained_only(new, before), new != id, now.rests_on(id, base)
  claim before.rests_on(id, base) and now.is_ready(base) and new != base

  whole_group_has_bases(now, SpecSet.of(now.ids()).filter(it => now.is_ready(it) and new != it), id)
  prove every group: SpecSet<ProposalId> {
    if before.is_whole(group) and group.has(id) { group.has(base) }
  } by {
    whole_group_has_bases(now, group.filter(it => now.is_ready(it) and new != it), id)
  }
}

proof fn collisions_are_not_new(now: Proposals, before: Proposals, new: ProposalId?) {
  require now.have_gained_only(new, before)
  claim every a: ProposalId {
    every b: ProposalId {
      if new != a and new != b and now.collide(a, b) { before.collide(a, b) }
    }
  }

  prove every id: ProposalId {
    every base: ProposalId {
      if new != id and now.rests_on(id, base) {
        before.rests_on(id, base) and now.is_ready(base) and new != base
      }
    }
  } by {
    if new != id and now.rests_on(id, base) { bases_are_not_new(now, before, new, id, base) }
  }
}

proof fn new_proposal_is_coherent(
  now: Proposals,
  before: Proposals,
  id: ProposalId,
  proposal: Proposal,
  patch: Patch,
  plan: [ProposalId],
) {
  require now.has_put(id, proposal, patch, before), before.is_plan(plan), not plan.has(id)
  require if proposal.builds_on is some(base) and before.is_ready(base) { plan.has(base) }
  require every step in plan { are_apart(patch, before.patch_of(step).value) }
  claim not now.collide(id, id)

  whole_group_has_bases(now, SpecSet.of(plan).filter(it => now.is_ready(it)).with_key(id), id)
}
