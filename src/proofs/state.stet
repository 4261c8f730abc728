// Lemmas that carry what's proved of the proposals over to the whole State.
part of state

proof fn put_follows(
  now: State,
  before: State,
  id: ProposalId,
  proposal: Proposal,
  patch: Patch,
  plan: [ProposalId],
) {
  require before.proposals_fit(), now.text() == before.text(), now.ids.follows(before.ids)
  require now.proposals.is_sound(), now.proposals.has_put(id, proposal, patch, before.proposals)
  require before.proposals.is_plan(plan), not plan.has(id)
  require before.proposals.covers(plan, if proposal.builds_on is some(base) { [base] } else { [] })
  require patch.takes_only_from(before.proposals.applied(plan, before.text()))
  require patch.adds_only_new(before.ids, now.ids), patch.adds_no_id_twice()
  claim now.follows(before)

  text = before.text()
  plan_applies(before.proposals, text, before.ids, plan)
  fit_after_put(
    now.proposals,
    before.proposals,
    text,
    before.ids,
    now.ids,
    id,
    proposal,
    patch,
    plan,
    before.proposals.applied(plan, text),
  )
}

proof fn preview_survives(now: State, before: State, id: ProposalId, selection: [ProposalId]) {
  require before.proposals_fit(),
    now.proposals_fit(),
    selection.has(id),
    before.proposals.plan([id]) succeeds

  spec accepted = before.proposals.plan([id])

  require now.proposals.has_accepted(accepted, before.proposals),
    now.text() == before.proposals.applied(accepted, before.text())

  claim if before.preview(selection) returns joint {
    now.proposals.are_compatible(selection)
      and if now.preview(selection) returns later { later.tokens == joint.tokens }
  }

  if before.preview(selection) returns _ {
    joint = before.proposals.plan(selection)
    rest_stays_compatible(now.proposals, before.proposals, selection, joint, accepted)
    if now.preview(selection) returns _ {
      rest = now.proposals.plan(selection)
      rest_gives_the_same_text(
        now.proposals,
        before.proposals,
        before.text(),
        before.ids,
        selection,
        joint,
        accepted,
        rest,
      )
    }
  }
}
