// The proposals, and how they stand with each other.
import server/store
import ./changes { Bundle }
import ./patch { Patch }
import ./refusal { Refusal }
import ./tokens { ClauseId }
import ./wording

// Quotas on open proposals.
const max_open = 300
const max_open_per_member = 100
const max_open_size = 16_000_000
const max_open_size_per_member = 2_000_000

pub type ProposalId = Int

pub type Title = Text
  where 1 <= it.size <= 300 and wording.is_printable(it), "has to be 1 to 300 bytes of text"

pub type Status = ready | needs_rework(Rework) | accepted | rejected | withdrawn

pub data Rework { reason: ReworkReason, because_of: ProposalId? = none }

pub type ReworkReason =
  | overlaps_edit  // The chair edited something that it changes.
  | overlaps_accepted
  | base_needs_rework  // Its base is the proposal that it builds on.
  | base_revised
  | base_dropped  // rejected or withdrawn

pub data Proposal {
  author: Text,
  title: Title,
  version: Int,
  builds_on: ProposalId?,
  status: Status = :ready,
  clauses: List<ClauseId>,  // those that its changes name
  size: Int,                // its patch's
}

// A proposal as its author wrote it.
pub data Submission {
  title: Title,
  builds_on: ProposalId? = none,
  seen: Text,  // the fingerprint of the text whose numbers and words the changes use
  changes: Bundle,
}

data ProposalIndexes { open: store.Index<ProposalId>, ready_on: store.Index<ProposalId> }

ProposalIndexes is store.Indexes<ProposalId, Proposal> {
  fn add_keys(edit self, id: ProposalId, proposal: Proposal) {
    if proposal.is_open() { @open.add(id) }
    if proposal.status is :ready and proposal.builds_on is some(base) { @ready_on.add(base) }
  }
}

pub type Proposals {
  rows: store.Table<ProposalId, Proposal, store.InMemory, ProposalIndexes> = store.Table(),
  // These two cover only the proposals that are ready. Each overlap is listed both ways round.
  patches: store.Table<ProposalId, Frozen<Patch>> = store.Table(),
  overlaps: store.Table<(ProposalId, ProposalId), Overlap> = store.Table(),
}

data Overlap {}

pub Proposals is store.Tables

pub fn Proposals.new() -> Proposals { Proposals {} }

pub fn Proposal.is_open(self) -> Bool { @status is :ready | :needs_rework(_) }

pub fn Status.word(self) -> Str {
  match self {
    :ready => "ready"
    :needs_rework(_) => "needs_rework"
    :accepted => "accepted"
    :rejected => "rejected"
    :withdrawn => "withdrawn"
  }
}

// ## Reading

pub fn Proposals.get(self, id: ProposalId) -> Proposal {
  @rows.get(id) else fail Refusal(:unknown_proposal, "there's no proposal {id}")
}

pub fn Proposals.open(self) -> List<(ProposalId, Proposal)> {
  @rows.all_by(it => it.open).to_list()
}

pub fn Proposals.get_open(self, id: ProposalId) -> Proposal {
  proposal = @get(id)
  if not proposal.is_open() {
    fail Refusal(:closed, "proposal {id} has been {proposal.status.word()}")
  }

  proposal
}

pub fn Proposals.check_ready(self, id: ProposalId) {
  if @get_open(id).status is not :ready {
    fail Refusal(:needs_rework, "proposal {id} needs rework")
  }
}

// Returns the proposals that a preview of the selection applies, each after its base.
pub fn Proposals.plan(self, selection: [ProposalId]) -> List<ProposalId> {
  bases = @bases()
  var plan = Set<ProposalId>()
  for id in selection {
    if @get(id).status is :accepted { continue }  // It's in the draft already.
    @check_ready(id)
    plan.extend(lineage(bases, id))
  }

  for id in plan {
    if @overlapping(id).first_where(other => plan.has(other)) is some(other) {
      fail Refusal(:collision, "proposals {id} and {other} overlap")
    }
  }

  plan.keys()
}

// Returns, for each proposal that's ready, those that can't be accepted along with it.
pub fn Proposals.collisions(self) -> Map<ProposalId, List<ProposalId>> {
  bases = @bases()
  lineages = Map.of(bases.keys(), id => (id, lineage(bases, id)))
  overlaps = Map.of(bases.keys(), id => (id, @overlapping(id)))
  Map.of(bases.keys(), id => {
    rivals = Set.of(lineages[id].flat_map(step => overlaps[step]))
    (id, bases.keys().filter(other => lineages[other].any(step => rivals.has(step))))
  })
}

// Returns each proposal that's ready, with the one that it builds on.
fn Proposals.bases(self) -> Map<ProposalId, ProposalId?> {
  Map.of(@open().filter(row => row.1.status is :ready), row => (row.0, row.1.builds_on))
}

// Returns a ready proposal, after those that it builds on which have yet to be accepted.
fn lineage(bases: Map<ProposalId, ProposalId?>, id: ProposalId) -> List<ProposalId> {
  var steps: List<ProposalId> = [id]
  while bases[steps[steps.size - 1]] is some(base) and bases.has(base) { steps.push(base) }

  steps.reversed()
}

fn Proposals.overlapping(self, id: ProposalId) -> List<ProposalId> {
  @overlaps.all().under(id).keys().map(pair => pair.1)
}

fn Proposals.find_overlapping(self, patch: Patch) -> List<ProposalId> {
  @patches.all().keys().filter(id => patch.overlaps(@patch(id).value))
}

pub fn Proposals.patch(self, id: ProposalId) -> Frozen<Patch> {
  @patches.get(id) else panic("a proposal that's ready has a patch")
}

// ## Changing

pub fn Proposals.add(edit self, take proposal: Proposal, take patch: Patch) -> ProposalId {
  id = @rows.size() + 1
  @put_ready(id, proposal, patch)
  id
}

pub fn Proposals.revise(edit self, id: ProposalId, take proposal: Proposal, take patch: Patch) {
  if proposal.builds_on is some(base) and @plan([base]).has(id) {
    fail Refusal(:bad_change, "proposal {id} would build on itself")
  }

  @send_back_built_on(id, :base_revised)
  @drop_patch(id)
  @put_ready(id, proposal, patch)
}

pub fn Proposals.drop(edit self, id: ProposalId, status: Status) {
  require status is :rejected | :withdrawn

  _ = @get_open(id)
  @set_aside(id, status)
  @send_back_built_on(id, :base_dropped)
}

fn Proposals.put_ready(edit self, id: ProposalId, take proposal: Proposal, take patch: Patch) {
  author = proposal.author
  @rows.put(id, proposal)
  @check_quotas(author)
  for other in @find_overlapping(patch) {
    @overlaps.put((id, other), Overlap {})
    @overlaps.put((other, id), Overlap {})
  }

  @patches.put(id, Frozen.of(patch))
}

// Call this when the chair's own patch has changed the draft.
pub fn Proposals.follow_edit(edit self, patch: Patch) {
  for id in @find_overlapping(patch) { @send_back(id, Rework { reason: :overlaps_edit }) }
}

// Call this when the draft has become the proposal's preview.
pub fn Proposals.mark_accepted(edit self, id: ProposalId) {
  for step in lineage(@bases(), id) {
    for other in @overlapping(step) {
      @send_back(other, Rework { reason: :overlaps_accepted, because_of: step })
    }

    @set_aside(step, :accepted)
  }
}

// allow(may-not-terminate): It only goes on to ready proposals, and each step leaves one fewer.
fn Proposals.send_back(edit self, id: ProposalId, rework: Rework) {
  @set_aside(id, :needs_rework(rework))
  @send_back_built_on(id, :base_needs_rework)
}

// This keeps the base of a ready proposal either ready or accepted, which `lineage` relies on.
fn Proposals.send_back_built_on(edit self, base: ProposalId, reason: ReworkReason) {
  for id in @rows.all_with_key(it => it.ready_on, base).keys() {
    @send_back(id, Rework { reason, because_of: base })
  }
}

// Gives a proposal any status but `:ready`.
fn Proposals.set_aside(edit self, id: ProposalId, status: Status) {
  _ = @rows.update(id, proposal => { proposal.status = status })
  @drop_patch(id)
}

fn Proposals.drop_patch(edit self, id: ProposalId) {
  @patches.remove(id)
  for other in @overlapping(id) {
    @overlaps.remove((id, other))
    @overlaps.remove((other, id))
  }
}

fn Proposals.check_quotas(self, author: Str) {
  all = @open().map(row => row.1)
  own = all.filter(it => it.author == author)
  if own.size > max_open_per_member or own.sum(it => it.size) > max_open_size_per_member {
    fail Refusal(:too_large, "your open proposals would be too many or too long")
  }

  if all.size > max_open or all.sum(it => it.size) > max_open_size {
    fail Refusal(:too_large, "the group's open proposals would be too many or too long")
  }
}
