// The saved data, and everything that members can do to it. A command runs on a copy of the State,
// which is discarded if the command is refused, so it needn't undo its earlier steps.
part proofs/state

import server/saved_state
import server/store
import ./changes { Anchored, Bundle, Change, Mention, anchor }
import ./credits { Credits }
import ./draft { Draft }
import ./fingerprints { Amendment }
import ./patch { Patch, apply_all, patched, patched_in_turn, what_a_patch_leaves }
import ./proposals {
  Proposal, ProposalId, Proposals, Submission, fit_after_accept, fit_after_drop, fit_after_edit,
  fit_after_put, plan_applies, plans_agree, rest_gives_the_same_text, rest_stays_compatible,
}
import ./redline { Redline }
import ./refusal { Refusal }
import ./tokens { Ids, Token, TokenId, has_id, size_of }

const max_draft_size = 8_000_000  // about 350,000 words

pub data Member { name: Text, is_chair: Bool }

// A proposal's changes as they were written, which its author needs in order to rework it.
pub data Original {
  changes: Bundle,
  mentions: List<Mention>? = none,  // none if an older server saved it
}

pub type State {
  pub readonly revision: Size = 0,  // how many times the draft has changed
  // Only the current revision is kept. It's in a table so that other changes don't write it again.
  drafts: store.Table<Int, Frozen<Draft>> = store.Table(),
  pub readonly proposals: Proposals = Proposals(),
  pub readonly originals: store.Table<ProposalId, Original> = store.Table(),
  pub readonly saves: Size = 0,  // how many times anything has changed
  ids: Ids = Ids(),
}

pub State is store.Tables

pub const database = saved_state.Database<State>.new()

pub State is saved_state.Stored {
  fn add_to_change(_before: State, edit after: State, edit _tx: saved_state.Tx) { after.saves += 1 }

  // Every command has to prove this, including any that's added later. It never runs.
  fn rules(before: State, after: State, edit _tx: saved_state.Tx) {
    proved require if before.proposals_fit() { after.follows(before) }
  }
}

pub fn State.new() -> State { State {} }

// ## The draft

pub fn State.draft(self) -> Frozen<Draft> {
  claim result.tokens == @text()

  if @revision == 0 { return Frozen.of(Draft.empty()) }
  @drafts.get(@revision) else panic("the current revision is kept")
}

// Changes the draft without a proposal. `seen` is the fingerprint of the chair's update.
pub fn State.edit_draft(edit self, member: Member, seen: Str, changes: [Change]) {
  claim if succeeds { fingerprints.text_in(seen) == (old self).draft().hash }
  claim if succeeds and (old self).proposals_fit() { @follows(old self) }
  claim if succeeds { member.is_chair }

  // **Rework.** It sends back just the proposals that lose a token, and those that build on them.
  claim if succeeds and (old self).proposals_fit() {
    every id: ProposalId {
      @proposals.is_ready(id)
        == ((old @proposals).is_ready(id)
          and not @proposals.has_lost_base(id)
          and every token in (old self).text() {
            if (old @proposals).takes(id, token.id) { has_id(@text(), token.id) }
          })
    }
  }

  check_chair(member)
  base = @draft()
  fingerprints.check_text(seen, base.value)
  patch = Frozen.of(anchor(changes, base.value, edit @ids).patch)
  @set_draft(amend(base.value, [patch]))
  @proposals.follow_edit(patch.value)
  proof if (old self).proposals_fit() {
    prove @text() == patched((old self).text(), patch.value)
    fit_after_edit(@proposals, old @proposals, (old self).text(), old @ids, @ids, patch.value)
    what_a_patch_leaves((old self).text(), patch.value)
  }
}

fn State.set_draft(edit self, take draft: Frozen<Draft>) {
  @drafts.remove(@revision)
  @revision += 1
  @drafts.put(@revision, draft)
}

fn amend(base: Draft, patches: [Frozen<Patch>]) -> Frozen<Draft> {
  claim if succeeds { result.tokens == patched_in_turn(base.tokens, patches) }
  claim if succeeds { result.has_bare_hash() }
  claim fails == is_too_long(patched_in_turn(base.tokens, patches))

  text = apply_all(base.tokens, patches)
  if size_of(text) > max_draft_size { fail Refusal(:too_large, "the draft would be too long") }
  Frozen.of(Draft(text))
}

fn check_chair(member: Member) {
  if not member.is_chair { fail Refusal(:not_allowed, "only the chair may do that") }
}

// ## Proposals

// Returns what the draft would be if the selected proposals were accepted.
pub fn State.preview(self, selection: [ProposalId]) -> Frozen<Draft> {
  claim if succeeds {
    every id in selection { @proposals.is_ready(id) or @proposals.is_accepted(id) }
  }

  claim if succeeds {
    result.tokens == @proposals.applied(@proposals.plan(selection), @text())
  }

  claim if succeeds {
    result.has_bare_hash() or @proposals.plan(selection).is_empty()
  }

  // **Any compatible set.** Only the limit on length can stop its preview.
  claim if @proposals_fit() and @proposals.are_compatible(selection) {
    succeeds or is_too_long(@proposals.applied(@proposals.plan(selection), @text()))
  }

  // **Anchors hold.** When its turn comes, each proposal finds every token that it takes.
  claim if succeeds and @proposals_fit() {
    @proposals.find_their_tokens(@proposals.plan(selection), @text())
  }

  plan = @proposals.plan(selection)
  proof if @proposals_fit() { plan_applies(@proposals, @text(), @ids, plan) }
  if plan.is_empty() { return @draft() }
  amend(@draft().value, plan.map(id => @proposals.patch(id)))
}

// Returns the selection's preview, with the draft and the proposals that it's made from.
pub fn State.amendment(self, selection: [ProposalId]) -> Amendment {
  claim succeeds == (@preview(selection) succeeds)
  claim if succeeds {
    identical(result.draft, @draft())
      and identical(result.preview, @preview(selection))
      and result.proposals == @proposals.plan(selection)
  }

  Amendment { draft: @draft(), preview: @preview(selection), proposals: @proposals.plan(selection) }
}

// The amendment has to come from this State, which has its proposals' patches.
pub fn State.redline(self, amendment: Amendment) -> Redline {
  claim if amendment.draft.shows_its_tokens() and amendment.preview.shows_its_tokens() {
    result.is_faithful(amendment.draft.value, amendment.preview.value)
  }

  patches = amendment.proposals.map(id => (id, @proposals.patch(id)))
  Redline(amendment.draft.value, amendment.preview.value, Credits(amendment.draft.tokens, patches))
}

pub fn State.propose(edit self, member: Member, submission: Submission) -> ProposalId {
  claim if succeeds {
    @originals.row(result) is some(kept)
      and identical(kept.changes, submission.changes)
      and kept.has_numbers_of((old self).preview(submission.bases()).value)
  }

  claim if succeeds {
    fingerprints.text_in(submission.seen) == (old self).preview(submission.bases()).hash
  }

  claim if succeeds and (old self).proposals_fit() { @follows(old self) }
  claim if succeeds { @proposals.author_of(result) == member.name }
  claim @text() == (old self).text()

  Prepared { proposal, patch, original } = @prepare(member, submission, version: 1)
  spec made = (proposal, patch)
  id = @proposals.add(proposal, patch)
  proof if (old self).proposals_fit() {
    put_follows(self, old self, id, made.0, made.1, (old @proposals).plan(submission.bases()))
  }

  @originals.put(id, original)
  id
}

pub fn State.revise(edit self, member: Member, id: ProposalId, submission: Submission) {
  claim if succeeds {
    @originals.row(id) is some(kept)
      and identical(kept.changes, submission.changes)
      and kept.has_numbers_of((old self).preview(submission.bases()).value)
  }

  claim if succeeds {
    fingerprints.text_in(submission.seen) == (old self).preview(submission.bases()).hash
  }

  claim if succeeds and (old self).proposals_fit() { @follows(old self) }
  claim if succeeds { (old @proposals).get(id).author == member.name }
  claim if succeeds { @proposals.author_of(id) == member.name }
  claim @text() == (old self).text()

  earlier = @proposals.get_open(id)
  check_author(member, earlier)
  Prepared { proposal, patch, original } = @prepare(member, submission, earlier.version + 1)
  spec made = (proposal, patch)
  @proposals.revise(id, proposal, patch)
  proof if (old self).proposals_fit() {
    put_follows(self, old self, id, made.0, made.1, (old @proposals).plan(submission.bases()))
  }

  @originals.put(id, original)
}

pub fn State.withdraw(edit self, member: Member, id: ProposalId) {
  claim if succeeds and (old self).proposals_fit() { @follows(old self) }
  claim if succeeds { (old @proposals).get(id).author == member.name }
  claim @text() == (old self).text()

  check_author(member, @proposals.get(id))
  @proposals.drop(id, :withdrawn)
  proof if (old self).proposals_fit() {
    fit_after_drop(@proposals, old @proposals, @text(), @ids, id)
  }

  @originals.remove(id)  // Or proposing and withdrawing would get around the quotas.
}

pub fn State.reject(edit self, member: Member, id: ProposalId) {
  claim if succeeds and (old self).proposals_fit() { @follows(old self) }
  claim if succeeds { member.is_chair }
  claim @text() == (old self).text()

  check_chair(member)
  @proposals.drop(id, :rejected)
  proof if (old self).proposals_fit() {
    fit_after_drop(@proposals, old @proposals, @text(), @ids, id)
  }
}

fn check_author(member: Member, proposal: Proposal) {
  if member.name != proposal.author { fail Refusal(:not_allowed, "only its author may do that") }
}

// All that's saved of a submission.
data Prepared { proposal: Proposal, patch: Patch, original: Original }

fn State.prepare(edit self, member: Member, submission: Submission, version: Int) -> Prepared {
  claim identical(self, State { ..old self, ids: @ids }) and @ids.follows(old @ids)
  claim if succeeds {
    fingerprints.text_in(submission.seen) == (old self).preview(submission.bases()).hash
  }

  claim if succeeds {
    @proposals.can_bear(result.proposal) and result.proposal.builds_on == submission.builds_on
  }

  claim if succeeds { result.proposal.author == member.name }
  claim if succeeds {
    identical(result.original.changes, submission.changes)
      and result.original.has_numbers_of((old self).preview(submission.bases()).value)
  }

  claim if succeeds {
    result.patch.takes_only_from(@proposals.applied(@proposals.plan(submission.bases()), @text()))
      and result.patch.adds_only_new(old @ids, @ids)
      and result.patch.adds_no_id_twice()
  }

  base = @preview(submission.bases())
  fingerprints.check_text(submission.seen, base.value)
  Anchored { patch, mentions, subjects } = anchor(submission.changes, base.value, edit @ids)
  proposal = Proposal {
    author: member.name,
    title: submission.title,
    version,
    builds_on: submission.builds_on,
    clauses: subjects,
    size: patch.size(),
  }

  Prepared { proposal, patch, original: Original { changes: submission.changes, mentions } }
}

// `seen` is the fingerprint of the preview that the chair saw. That includes the proposals which
// this one builds on, so they're accepted with it.
pub fn State.accept(edit self, member: Member, id: ProposalId, seen: Str) {
  claim if succeeds and (old self).proposals_fit() { @follows(old self) }
  claim if succeeds { member.is_chair }

  // **What you saw.** The draft becomes the proposal's current preview, which is the one seen.
  claim if succeeds { identical(@draft(), (old self).preview([id])) }
  claim if succeeds { @draft().hash == fingerprints.text_in(seen) }

  // **Nothing unseen.** Whenever the chair's update was made, the draft read as it does now, and it
  // listed just the proposals that are accepted.
  claim if succeeds and (old self).draft().has_bare_hash() {
    fingerprints.draft_in(seen) == (old self).draft().hash and every it: ProposalId {
      fingerprints.proposals_in(seen).has(it) == (old @proposals).plan([id]).has(it)
    }
  }

  // The chair can accept any ready proposal that has a preview.
  claim if member.is_chair
      and (old @proposals).is_ready(id)
      and (old self).amendment([id]) returns shown
      and fingerprints.of_amendment(shown) == seen {
    succeeds
  }

  // **Rework.** It sends back just the proposals that it overlaps, and those that build on them.
  claim if succeeds and (old self).proposals_fit() {
    @proposals.has_accepted((old @proposals).plan([id]), old @proposals)
  }

  // **Either order.** Accepting any one of a compatible set leaves the set's preview as it was. So
  // accepting them all gives that text, whatever the order.
  claim every selection: List<ProposalId> {
    if succeeds
        and (old self).proposals_fit()
        and selection.has(id)
        and (old self).preview(selection) returns joint {
      @proposals.are_compatible(selection)
        and if @preview(selection) returns later { later.tokens == joint.tokens }
    }
  } by {
    if succeeds and (old self).proposals_fit() and selection.has(id) {
      preview_survives(self, old self, id, selection)
    }
  }

  check_chair(member)
  @proposals.check_ready(id)
  amendment = @amendment([id])
  fingerprints.check_amendment(seen, amendment)
  @set_draft(amendment.preview)
  @proposals.mark_accepted(id)
  proof if (old self).proposals_fit() {
    plan = (old @proposals).plan([id])
    plan_applies(old @proposals, (old self).text(), @ids, plan)
    fit_after_accept(@proposals, old @proposals, (old self).text(), @ids, plan, @text())
  }
}

// ## What always holds

spec fn State.text(self) -> [Token] {
  if @revision == 0 { return [Token { id: TokenId(0), content: :gap(1) }] }
  if @drafts.row(@revision) is some(draft) { draft.tokens } else { [] }
}

// **Numbers.** Each is saved with the clause that had it in the text which its author saw.
spec fn Original.has_numbers_of(self, text: Draft) -> Bool {
  @mentions is some(mentions) and every it in mentions { it.is_in(text) }
}

// A list in a proof can be longer than any that `size_of` could be given.
spec fn is_too_long(text: [Token]) -> Bool {
  text.size > Size.max_items() or size_of(text) > max_draft_size
}

// The proposals agree with each other and with the draft, as proofs/anchors.stet spells out.
spec fn State.proposals_fit(self) -> Bool { @proposals.fit(@text(), @ids) }

// Whether the token is in the draft, or would be added by a proposal that's ready.
spec fn State.holds(self, token: Token) -> Bool {
  @text().has(token) or any id: ProposalId {
    @proposals.is_ready(id) and @proposals.patch_of(id).value.adds_token(token)
  }
}

// **Ids aren't reused.** Each token is one that was there before, or has a new id.
spec fn State.follows(self, before: State) -> Bool {
  @proposals_fit() and @ids.follows(before.ids) and every token: Token {
    if @holds(token) { before.holds(token) or not before.ids.has_given(token.id) }
  }
}

pub proof fn proposals_fit_at_first() { claim State {}.proposals_fit() }

// **Any order.** A preview doesn't depend on the order in which its proposals were selected.
pub proof fn previews_agree(state: State, a: [ProposalId], b: [ProposalId]) {
  require state.proposals_fit(), every id: ProposalId { a.has(id) == b.has(id) }
  claim if state.preview(a) returns first and state.preview(b) returns second {
    first.tokens == second.tokens
  }

  if state.preview(a) returns _ and state.preview(b) returns _ {
    plans_agree(
      state.proposals,
      state.text(),
      state.ids,
      state.proposals.plan(a),
      state.proposals.plan(b),
    )
  }
}
