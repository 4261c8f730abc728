// The saved data, and everything that members can do to it. A command runs on a copy of the State,
// which is discarded if the command is refused, so it needn't undo its earlier steps.
import server/saved_state
import server/store
import ./changes { Bundle, Change, anchor, named_clauses }
import ./draft { Draft }
import ./patch { Patch, apply_all, patched_in_turn }
import ./proposals { Proposal, ProposalId, Proposals, Submission }
import ./refusal { Refusal }
import ./tokens { Ids, size_of }

const max_draft_size = 8_000_000  // about 350,000 words

pub data Member { name: Text, is_chair: Bool }

// A proposal's changes as they were written, which its author needs in order to rework it.
pub data Original { changes: Bundle }

pub type State {
  pub readonly revision: Size = 0,  // how many times the draft has changed
  // Only the current revision is kept. It's in a table so that other changes don't write it again.
  drafts: store.Table<Int, Frozen<Draft>> = store.Table(),
  pub readonly proposals: Proposals = Proposals(),
  pub readonly originals: store.Table<ProposalId, Original> = store.Table(),
  pub readonly saves: Size = 0,  // how many times anything has changed
  ids: Ids = Ids(),
}

pub State is store.Tables

pub const database = saved_state.Database<State>.new()

pub State is saved_state.Stored {
  fn add_to_change(_before: State, edit after: State, edit _tx: saved_state.Tx) { after.saves += 1 }

  // Every command has to prove these, including any that's added later. They never run.
  fn rules(before: State, after: State, edit _tx: saved_state.Tx) {
    proved require if before.is_sound() { after.is_sound() }
  }
}

pub fn State.new() -> State { State {} }

// ## The draft

pub fn State.draft(self) -> Frozen<Draft> {
  if @revision == 0 { return Frozen.of(Draft.empty()) }
  @drafts.get(@revision) else panic("the current revision is kept")
}

// Changes the draft without a proposal. `seen` is the fingerprint of the text that the chair saw.
pub fn State.edit_draft(edit self, member: Member, seen: Str, changes: [Change]) {
  claim if succeeds and (old self).is_sound() { @is_sound() }
  claim if succeeds { member.is_chair }

  check_chair(member)
  base = @draft()
  check_seen(base.value, seen)
  patch = Frozen.of(anchor(changes, base.value, edit @ids))
  @set_draft(amend(base.value, [patch]))
  @proposals.follow_edit(patch.value)
}

fn State.set_draft(edit self, take draft: Frozen<Draft>) {
  @drafts.remove(@revision)
  @revision += 1
  @drafts.put(@revision, draft)
}

fn amend(base: Draft, patches: [Frozen<Patch>]) -> Frozen<Draft> {
  claim if succeeds { result.tokens == patched_in_turn(base.tokens, patches) }

  text = apply_all(base.tokens, patches)
  if size_of(text) > max_draft_size { fail Refusal(:too_large, "the draft would be too long") }
  Frozen.of(Draft(text))
}

fn check_chair(member: Member) {
  if not member.is_chair { fail Refusal(:not_allowed, "only the chair may do that") }
}

fn check_seen(draft: Draft, seen: Str) {
  if draft.fingerprint != seen {
    fail Refusal(:outdated, "the text isn't the one that you saw")
  }
}

// ## Proposals

// Returns what the draft would be if the selected proposals were accepted.
pub fn State.preview(self, selection: [ProposalId]) -> Frozen<Draft> {
  claim if succeeds {
    every id in selection { @proposals.is_ready(id) or @proposals.is_accepted(id) }
  }

  plan = @proposals.plan(selection)
  if plan.is_empty() { return @draft() }
  amend(@draft().value, plan.map(id => @proposals.patch(id)))
}

pub fn State.propose(edit self, member: Member, submission: Submission) -> ProposalId {
  claim if succeeds and (old self).is_sound() { @is_sound() }

  (proposal, patch) = @prepare(member, submission, version: 1)
  id = @proposals.add(proposal, patch)
  @originals.put(id, Original { changes: submission.changes })
  id
}

pub fn State.revise(edit self, member: Member, id: ProposalId, submission: Submission) {
  claim if succeeds and (old self).is_sound() { @is_sound() }
  claim if succeeds { (old @proposals).get(id).author == member.name }

  earlier = @proposals.get_open(id)
  check_author(member, earlier)
  (proposal, patch) = @prepare(member, submission, earlier.version + 1)
  @proposals.revise(id, proposal, patch)
  @originals.put(id, Original { changes: submission.changes })
}

pub fn State.withdraw(edit self, member: Member, id: ProposalId) {
  claim if succeeds and (old self).is_sound() { @is_sound() }
  claim if succeeds { (old @proposals).get(id).author == member.name }

  check_author(member, @proposals.get(id))
  @proposals.drop(id, :withdrawn)
  @originals.remove(id)  // Or proposing and withdrawing would get around the quotas.
}

pub fn State.reject(edit self, member: Member, id: ProposalId) {
  claim if succeeds and (old self).is_sound() { @is_sound() }
  claim if succeeds { member.is_chair }

  check_chair(member)
  @proposals.drop(id, :rejected)
}

fn check_author(member: Member, proposal: Proposal) {
  if member.name != proposal.author { fail Refusal(:not_allowed, "only its author may do that") }
}

fn State.prepare(
  edit self,
  member: Member,
  submission: Submission,
  version: Int,
) -> (Proposal, Patch) {
  base = if submission.builds_on is some(id) { @preview([id]) } else { @draft() }
  check_seen(base.value, submission.seen)
  patch = anchor(submission.changes, base.value, edit @ids)
  proposal = Proposal {
    author: member.name,
    title: submission.title,
    version,
    builds_on: submission.builds_on,
    clauses: named_clauses(submission.changes, base.value),
    size: patch.size(),
  }

  (proposal, patch)
}

// `seen` is the fingerprint of the preview that the chair saw. That includes the proposals which
// this one builds on, so they're accepted with it.
pub fn State.accept(edit self, member: Member, id: ProposalId, seen: Str) {
  claim if succeeds and (old self).is_sound() { @is_sound() }
  claim if succeeds { member.is_chair }

  // **What you saw.** The draft becomes the proposal's current preview, which is the one seen.
  claim if succeeds { identical(@draft(), (old self).preview([id])) }
  claim if succeeds { @draft().fingerprint == seen }

  check_chair(member)
  @proposals.check_ready(id)
  preview = @preview([id])
  check_seen(preview.value, seen)
  @set_draft(preview)
  @proposals.mark_accepted(id)
}

// ## What always holds

spec fn State.is_sound(self) -> Bool { @proposals.is_sound() }

pub proof fn new_state_is_sound() { claim State {}.is_sound() }
