// The proposals, and how they stand with each other.
part proofs/proposals, proofs/anchors, proofs/collisions, proofs/order

import server/store
import ./changes { Bundle }
import ./patch {
  Patch, are_apart, builds_on, ids_stay_distinct, order_does_not_matter, patched, patched_in_turn,
  what_a_patch_leaves,
}
import ./refusal { Refusal }
import ./tokens { ClauseId, Ids, Token, TokenId, has_distinct_ids, has_id }
import ./wording

// Quotas on open proposals.
const max_open = 300
const max_open_per_member = 100
const max_open_size = 16_000_000
const max_open_size_per_member = 2_000_000

pub type ProposalId = Int

pub type Title = Text
  where 1 <= it.size <= 300 and wording.is_printable(it), "has to be 1 to 300 bytes of text"

pub type Status = ready | needs_rework(Rework) | accepted | rejected | withdrawn

pub data Rework { reason: ReworkReason, because_of: ProposalId? = none }

pub type ReworkReason =
  | overlaps_edit  // The chair edited something that it changes.
  | overlaps_accepted
  | base_needs_rework  // Its base is the proposal that it builds on.
  | base_revised
  | base_dropped  // rejected or withdrawn

pub data Proposal {
  author: Text,
  title: Title,
  version: Int,
  builds_on: ProposalId?,
  status: Status = :ready,
  clauses: List<ClauseId>,  // its changes' subjects, as `changes.Anchored` lists them
  size: Int,                // its patch's
}

// A proposal as its author wrote it.
pub data Submission {
  title: Title,
  builds_on: ProposalId? = none,
  seen: Text,  // the fingerprint of an update that showed the text which the changes apply to
  changes: Bundle,
}

// Returns the selection whose preview it was written against. An empty one gives the draft.
pub fn Submission.bases(self) -> List<ProposalId> {
  if @builds_on is some(base) { [base] } else { [] }
}

data ProposalIndexes { open: store.Index<ProposalId>, ready_on: store.Index<ProposalId> }

ProposalIndexes is store.Indexes<ProposalId, Proposal> {
  fn add_keys(edit self, id: ProposalId, proposal: Proposal) {
    if proposal.is_open() { @open.add(id) }
    if proposal.status is :ready and proposal.builds_on is some(base) { @ready_on.add(base) }
  }
}

pub type Proposals {
  rows: store.Table<ProposalId, Proposal, store.InMemory, ProposalIndexes> = store.Table(),
  // These two cover only the proposals that are ready. Each overlap is listed both ways round.
  patches: store.Table<ProposalId, Frozen<Patch>> = store.Table(),
  overlaps: store.Table<(ProposalId, ProposalId), Overlap> = store.Table(),
}

data Overlap {}

pub Proposals is store.Tables

pub fn Proposals.new() -> Proposals { Proposals {} }

pub fn Proposal.is_open(self) -> Bool { @status is :ready | :needs_rework(_) }

pub fn Status.word(self) -> Str {
  match self {
    :ready => "ready"
    :needs_rework(_) => "needs_rework"
    :accepted => "accepted"
    :rejected => "rejected"
    :withdrawn => "withdrawn"
  }
}

// ## Reading

pub fn Proposals.get(self, id: ProposalId) -> Proposal {
  @rows.get(id) else fail Refusal(:unknown_proposal, "there's no proposal {id}")
}

pub fn Proposals.open(self) -> List<(ProposalId, Proposal)> {
  claim every row in result { @rows.row(row.0) is some(kept) and identical(kept, row.1) }
  claim every id: ProposalId {
    @is_open(id) == any row in result { row.0 == id }
  }

  @rows.all_by(it => it.open).to_list()
}

pub fn Proposals.get_open(self, id: ProposalId) -> Proposal {
  proposal = @get(id)
  if not proposal.is_open() {
    fail Refusal(:closed, "proposal {id} has been {proposal.status.word()}")
  }

  proposal
}

pub fn Proposals.check_ready(self, id: ProposalId) {
  if @get_open(id).status is not :ready {
    fail Refusal(:needs_rework, "proposal {id} needs rework")
  }
}

// Returns the proposals that a preview of the selection applies, each after its base.
pub fn Proposals.plan(self, selection: [ProposalId]) -> List<ProposalId> {
  claim if succeeds { @is_in_order(result) and @lists_no_overlap(result) }
  claim if succeeds and @is_sound() { @is_plan(result) }
  claim if succeeds { @covers(result, selection) }
  claim if @is_sound() { succeeds == @are_compatible(selection) }
  claim if succeeds {
    every id in selection { result.has(id) or @is_accepted(id) }
  }

  bases = @bases()
  var plan = Set<ProposalId>()
  for at, id in selection {
    invariant @is_in_order(plan.keys()) and @covers(plan.keys(), selection[..at])
    invariant every done in selection[..at] { plan.has(done) or @is_accepted(done) }

    proof rests_on_only_ready(self, id)
    if @get(id).status is :accepted { continue }  // It's in the draft already.
    @check_ready(id)
    steps = lineage(bases, id)
    proof lineage_has_what_it_rests_on(self, steps)
    spec earlier = plan
    for i, step in steps {
      invariant every it: ProposalId { plan.has(it) == (earlier.has(it) or steps[..i].has(it)) }
      invariant @is_in_order(plan.keys()) and (i == 0 or plan.has(steps[i - 1]))
      invariant every done in selection[..at] { plan.has(done) or @is_accepted(done) }

      proof order_can_grow(self, plan.keys(), step)
      plan.add(step)
    }
  }

  for id in plan {
    if @overlapping(id).first_where(other => plan.has(other)) is some(other) {
      fail Refusal(:collision, "proposals {id} and {other} overlap")
    }
  }

  plan.keys()
}

// Returns, for each proposal that's ready, those that can't be accepted along with it.
pub fn Proposals.collisions(self) -> Map<ProposalId, List<ProposalId>> {
  claim every id: ProposalId { result.has(id) == @is_ready(id) }

  // **Collisions.** Two proposals are listed just if they overlap, or any that they build on do.
  claim if @is_sound() {
    every id, rivals in result {
      every other: ProposalId { rivals.has(other) == @collide(id, other) }
    }
  }

  lineages = @lineages()
  var overlaps = Map<ProposalId, List<ProposalId>>()
  for id, _ in lineages { overlaps[id] = @overlapping(id) }

  var collisions = Map<ProposalId, List<ProposalId>>()
  for id, _ in lineages { collisions[id] = @colliding(id, lineages, overlaps) }

  collisions
}

// The two tables are made once, for all the proposals that are ready.
fn Proposals.colliding(
  self,
  id: ProposalId,
  lineages: Map<ProposalId, List<ProposalId>>,
  overlaps: Map<ProposalId, List<ProposalId>>,
) -> List<ProposalId> {
  proved require @is_ready(id) and @has_lineages(lineages) and @has_overlaps(overlaps)
  claim if @is_sound() {
    every other: ProposalId { result.has(other) == @collide(id, other) }
  }

  var rivals = Set<ProposalId>()
  steps = lineages[id]
  for at, step in steps {
    invariant every y: ProposalId {
      rivals.has(y) == any x in steps[..at] { @lists_overlap(x, y) }
    }

    rivals.extend(overlaps[step])
  }

  prove every other: ProposalId {
    if @is_sound() {
      @collide(id, other) == (lineages.has(other) and any y in lineages[other] { rivals.has(y) })
    }
  } by {
    rests_on_only_ready(self, other)
  }

  var others = List<ProposalId>()
  for other, its_steps in lineages {
    if its_steps.any(step => rivals.has(step)) { others.push(other) }
  }

  others
}

fn Proposals.lineages(self) -> Map<ProposalId, List<ProposalId>> {
  claim @has_lineages(result)

  bases = @bases()
  var lineages = Map<ProposalId, List<ProposalId>>()
  for id, _ in bases {
    steps = lineage(bases, id)
    proof lineage_has_what_it_rests_on(self, steps)
    lineages[id] = steps
  }

  lineages
}

// Returns each proposal that's ready, with the one that it builds on.
fn Proposals.bases(self) -> Map<ProposalId, ProposalId?> {
  claim every id: ProposalId { result.has(id) == @is_ready(id) }
  claim every id, base in result { base == @base_of(id) }

  Map.of(@open().filter(row => row.1.status is :ready), row => (row.0, row.1.builds_on))
}

// Returns a ready proposal, after those that it builds on which have yet to be accepted.
fn lineage(bases: Map<ProposalId, ProposalId?>, id: ProposalId) -> List<ProposalId> {
  claim result.last() == id
  claim every step in result { bases.has(step) }
  claim every i in 1..result.size { bases[result[i]] == result[i - 1] }
  claim if bases[result[0]] is some(base) { not bases.has(base) }

  var steps: List<ProposalId> = [id]
  while bases[steps[steps.size - 1]] is some(base) and bases.has(base) {
    invariant every i in 1..steps.size { bases.get(steps[i - 1]) is some(it) and it == steps[i] }

    steps.push(base)
  }

  steps.reversed()
}

fn Proposals.overlapping(self, id: ProposalId) -> List<ProposalId> {
  claim every other: ProposalId { result.has(other) == @lists_overlap(id, other) }

  @overlaps.all().under(id).keys().map(pair => pair.1)
}

fn Proposals.find_overlapping(self, patch: Patch) -> List<ProposalId> {
  claim every id: ProposalId {
    result.has(id) == (@has_patch(id) and not are_apart(patch, @patch_of(id).value))
  }

  @patches.all().keys().filter(id => patch.overlaps(@patch(id).value))
}

pub fn Proposals.patch(self, id: ProposalId) -> Frozen<Patch> {
  @patches.get(id) else panic("a proposal that's ready has a patch")
}

// ## Changing

pub fn Proposals.add(edit self, take proposal: Proposal, take patch: Patch) -> ProposalId {
  claim if succeeds and (old self).is_sound() and (old self).can_bear(old proposal) {
    @is_sound()
      and @has_put(result, old proposal, old patch, old self)
      and (old @rows).row(result) is none
      and every id: ProposalId { id == result or @is_ready(id) == (old self).is_ready(id) }
  }

  claim if succeeds { @author_of(result) == old proposal.author }

  id = @rows.size() + 1
  @put_ready(id, proposal, patch)
  id
}

pub fn Proposals.revise(edit self, id: ProposalId, take proposal: Proposal, take patch: Patch) {
  claim if succeeds and old proposal.builds_on is some(base) { not (old self).rests_on(base, id) }
  spec is_revisable =
    (old self).is_sound() and (old self).is_open(id) and (old self).can_bear(old proposal)
  claim if succeeds and is_revisable {
    @is_sound() and @has_put(id, old proposal, old patch, old self)
  }

  claim if succeeds { @author_of(id) == old proposal.author }

  if proposal.builds_on is some(base) and @plan([base]).has(id) {
    fail Refusal(:bad_change, "proposal {id} would build on itself")
  }

  @send_back_built_on(id, :base_revised)
  proof if is_revisable and proposal.builds_on is some(base) {
    plan_stays_ready(self, old self, (old self).plan([base]), id)
  }

  prove if is_revisable {
    @is_sound() and @is_open(id) and @can_bear(proposal) and proposal.builds_on != id
  }

  @drop_patch(id)
  @put_ready(id, proposal, patch)
}

pub fn Proposals.drop(edit self, id: ProposalId, status: Status) {
  require status is :rejected | :withdrawn
  claim if succeeds and (old self).is_sound() { @is_sound() and @has_dropped(id, old self) }

  _ = @get_open(id)
  @set_aside(id, status)
  @send_back_built_on(id, :base_dropped)
}

fn Proposals.put_ready(edit self, id: ProposalId, take proposal: Proposal, take patch: Patch) {
  claim if succeeds {
    @rows.differs_only_at(old @rows, id) and identical(@rows.row(id), some(old proposal))
  }

  claim if succeeds {
    @rows.size() == old @rows.size() + if (old @rows).row(id) is none { 1 } else { 0 }
  }

  claim if succeeds {
    @patches.differs_only_at(old @patches, id)
      and @has_patch(id)
      and identical(@patch_of(id).value, old patch)
  }

  claim if succeeds and (old self).has_exact_overlaps() and not (old self).has_patch(id) {
    @has_exact_overlaps()
  }

  author = proposal.author
  @rows.put(id, proposal)
  @check_quotas(author)
  rivals = @find_overlapping(patch)
  for at, other in rivals {
    invariant every a: ProposalId {
      every b: ProposalId {
        @lists_overlap(a, b)
          == ((old self).lists_overlap(a, b)
            or (a == id and rivals[..at].has(b))
            or (b == id and rivals[..at].has(a)))
      }
    }

    @overlaps.put((id, other), Overlap {})
    @overlaps.put((other, id), Overlap {})
  }

  @patches.put(id, Frozen.of(patch))
}

// Call this when the chair's own patch has changed the draft.
pub fn Proposals.follow_edit(edit self, patch: Patch) {
  claim if (old self).is_sound() { @is_sound() and @has_only_sent_back(old self) }
  claim if (old self).is_sound() {
    every id: ProposalId {
      @is_ready(id)
        == ((old self).is_ready(id)
          and are_apart(patch, (old self).patch_of(id).value)
          and not @has_lost_base(id))
    }
  }

  @send_all_back(@find_overlapping(patch), Rework { reason: :overlaps_edit })
}

// Call this when the draft has become the proposal's preview.
pub fn Proposals.mark_accepted(edit self, id: ProposalId) {
  claim if (old self).plan([id]) succeeds { succeeds }
  claim if succeeds and (old self).is_sound() {
    @is_sound() and @has_accepted((old self).plan([id]), old self)
  }

  plan = @plan([id])
  for at, step in plan {
    invariant if (old self).is_sound() { @is_sound() and @has_accepted(plan[..at], old self) }

    spec earlier = self
    proof if (old self).is_sound() { next_step_is_ready(self, old self, plan, at) }
    @mark_step_accepted(step)
    proof if (old self).is_sound() { acceptances_add_up(old self, earlier, self, plan, at) }
  }
}

fn Proposals.mark_step_accepted(edit self, step: ProposalId) {
  claim if (old self).is_sound() and (old self).is_next(step) {
    @is_sound() and @has_accepted([step], old self)
  }

  @send_all_back(@overlapping(step), Rework { reason: :overlaps_accepted, because_of: step })
  prove if (old self).is_sound() and (old self).is_next(step) { @is_sound() and @is_ready(step) }
  @set_aside(step, :accepted)
}

// Whatever builds on them is sent back too.
// allow(may-not-terminate): It only goes on to ready proposals, and each step leaves one fewer.
fn Proposals.send_all_back(edit self, ids: [ProposalId], rework: Rework) {
  claim if (old self).has_sound_tables() and (old self).are_open(ids) {
    @has_sent_back(ids, old self)
  }

  for at, id in ids {
    invariant if (old self).has_sound_tables() and (old self).are_open(ids) {
      @has_sent_back(ids[..at], old self)
    }

    @send_back(id, rework)
  }
}

fn Proposals.send_back(edit self, id: ProposalId, rework: Rework) {
  claim if (old self).has_sound_tables() and (old self).is_open(id) {
    @has_sent_back([id], old self)
  }

  @set_aside(id, :needs_rework(rework))
  @send_back_built_on(id, :base_needs_rework)
}

// This keeps the base of a ready proposal either ready or accepted, which `lineage` relies on.
fn Proposals.send_back_built_on(edit self, base: ProposalId, reason: ReworkReason) {
  claim if (old self).has_sound_tables() { @has_sent_back_built_on(base, old self) }

  @send_all_back(@built_on(base), Rework { reason, because_of: base })
}

fn Proposals.built_on(self, base: ProposalId) -> List<ProposalId> {
  claim every id: ProposalId { result.has(id) == (@is_ready(id) and @base_of(id) == base) }

  @rows.all_with_key(it => it.ready_on, base).keys()
}

// Gives a proposal any status but `:ready`.
fn Proposals.set_aside(edit self, id: ProposalId, status: Status) {
  claim @rows.differs_only_at(old @rows, id) and @rows.size() == old @rows.size()
  claim identical(@rows.row(id), (old @rows).row(id).map(it => Proposal { ..it, status }))
  claim @patches.differs_only_at(old @patches, id) and not @has_patch(id)
  claim if (old self).has_sound_tables() and status is not :ready { @has_sound_tables() }

  _ = @rows.update(id, proposal => { proposal.status = status })
  @drop_patch(id)
}

fn Proposals.drop_patch(edit self, id: ProposalId) {
  claim identical(@rows, old @rows)
  claim @patches.differs_only_at(old @patches, id) and not @has_patch(id)
  claim if (old self).has_exact_overlaps() { @has_exact_overlaps() }

  @patches.remove(id)
  rivals = @overlapping(id)
  for at, other in rivals {
    invariant every a: ProposalId {
      every b: ProposalId {
        @lists_overlap(a, b)
          == ((old self).lists_overlap(a, b)
            and not (a == id and rivals[..at].has(b))
            and not (b == id and rivals[..at].has(a)))
      }
    }

    @overlaps.remove((id, other))
    @overlaps.remove((other, id))
  }
}

fn Proposals.check_quotas(self, author: Str) {
  all = @open().map(row => row.1)
  own = all.filter(it => it.author == author)
  if own.size > max_open_per_member or own.sum(it => it.size) > max_open_size_per_member {
    fail Refusal(:too_large, "your open proposals would be too many or too long")
  }

  if all.size > max_open or all.sum(it => it.size) > max_open_size {
    fail Refusal(:too_large, "the group's open proposals would be too many or too long")
  }
}
