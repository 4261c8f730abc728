// Sends a random meeting to a running server, and compares each member's screen with the model.
import json
import random
import server/scenarios { close, power_loss, start }
import ./excerpt { Excerpt }
import ./helpers { fingerprint_of, lines_of }
import ./meetings { Trial, author_of }
import ./model { Name, subject }
import ./model_redline { expected_lines }
import ./proposals { Submission }
import ./protocol {
  Details, DraftUpdate, NumberEntry, ProposalList, ProposalNumber, Reply, Request, Select, Update,
}
import ./redline { describe }
import ./refusal { Code }
import ./wire { field, join, receive, send }

const members: List<Text> = ["ann", "bob", "cat"]

// The latest update of each kind that a member has been sent.
type Display {
  selection: List<Int> = [],
  wants_redline: Bool = false,
  within: Name? = none,
  draft: DraftUpdate? = none,
  list: ProposalList? = none,
  preview: Update? = none,
}

type Room {
  rng: random.Rng,
  trial: Trial,
  displays: Map<Text, Display> = Map(),
  revision: Int = 0,
  versions: Map<Int, List<Submission>> = Map(),
}

pub fn hold_meeting(seed: u64) {
  var room = Room { rng: random.new(seed +% 1), trial: Trial(seed) }
  room.sign_in()
  for _ in 0..4 { room.carry_out(room.trial.edit_draft(only_inserts: true)) }
  for _ in 0..25 {
    room.carry_out(room.trial.take_step() else continue)
    room.select(room.pick_member())
    if room.rng.below(8) == 0 { room.restart() }

    // The others fall behind, so they have several updates to read when their turn comes.
    room.compare(room.pick_member())
    if room.rng.choice(room.versions.keys()) is some(id) {
      room.compare_details(room.pick_member(), id)
    }
  }

  for member in members { room.compare(member) }
  room.restart()
  for id in room.versions.keys() { room.compare_details("bob", id) }
}

fn Room.pick_member(edit self) -> Text { members[@rng.below(members.size)] }

fn Room.sign_in(edit self) {
  for member in members {
    @displays[member] = Display {}
    _ = @read(member, join(member))
  }
}

fn Room.restart(edit self) {
  power_loss()
  for member in members { close(member) }
  start([])
  @sign_in()
}

// Puts the updates on the member's display, and returns the replies.
fn Room.read(edit self, member: Str, lines: [Text]) -> List<Reply> {
  var replies = List<Reply>()
  edit display = @displays[member]
  for line in lines {
    match field(line, "type") {
      "draft" | "proposals" | "preview" | "redline" | "no_preview" => match json.decode<Update>(
        line
      ) {
        :draft(draft) => display.draft = draft
        :proposals(list) => display.list = list
        preview => display.preview = preview
      }
      else => replies.push(json.decode<Reply>(line))
    }
  }

  replies
}

fn Room.ask(edit self, member: Str, request: Request) -> Reply {
  [reply] = @read(member, send(member, json.encode_deep(request))) else {
    panic("a request gets one reply")
  }

  reply
}

fn code_of(reply: Reply) -> Code? {
  if reply is :error(refusal) { refusal.code } else { none }
}

// ## Requests

fn Room.carry_out(edit self, request: Request) {
  match request {
    :propose(submission) => {
      id = @versions.size + 1
      expect @ask(author_of(id).name, request) == :proposed(ProposalNumber { proposal: id })
      @versions[id] = [submission]
    }
    :revise(it) => {
      @expect_only(author_of(it.proposal).name, request)
      @versions[it.proposal].push(it.submission.value)
    }
    :withdraw(it) => @expect_only(author_of(it.proposal).name, request)
    :reject(_) => @expect_only("cat", request)
    :accept(_) | :edit_draft(_) => {
      @expect_only("cat", request)
      @revision += 1
    }
    :hello(_) | :show(_) | :select(_) => panic("a step changes something")
  }
}

// Everyone else tries first, and is refused.
fn Room.expect_only(edit self, allowed: Str, request: Request) {
  for member in members.filter(it => it != allowed) {
    expect code_of(@ask(member, request)) == :not_allowed
  }

  expect @ask(allowed, request) == :ok
}

fn Room.select(edit self, member: Str) {
  if @versions.is_empty() or @rng.below(2) == 0 { return }
  proposals = List.filled_by(@rng.below(4), _ => 1 + @rng.below(@versions.size))
  form = @rng.below(3)
  wants_redline = form == 0
  within: Text? = if form == 1 { @pick_number() } else { none }
  reply = @ask(member, :select(Select { proposals, redline: wants_redline, within }))

  draft = @trial.model.document
  chosen = draft.sections.first_where(it => draft.number(it.name) == within)?.name
  is_unknown = within is not none and chosen is none and not proposals.is_empty()
  unknown: Code? = if is_unknown { :unknown_clause } else { none }
  expect code_of(reply) == (@trial.obstacle(proposals) else unknown)
  if reply is :ok {
    @displays[member].selection = proposals
    @displays[member].wants_redline = wants_redline
    @displays[member].within = chosen
  }
}

// The draft usually has a clause with this number.
fn Room.pick_number(edit self) -> Text {
  number = @rng.choice(@trial.model.document.lines().map(line => line.0)) else "1"
  if @rng.below(4) == 0 { "{number}.{@rng.below(3)}" } else { number }
}

// ## Comparing

// Says why a selection can't be previewed, if it can't.
fn Trial.obstacle(self, selection: [Int]) -> Code? {
  for id in selection {
    match @model.motions[id].standing {
      :ready | :accepted => {}
      :needs_rework => return :needs_rework
      :rejected | :withdrawn => return :closed
    }
  }

  if selection.any(a => selection.any(b => @model.collide(a, b))) { :collision } else { none }
}

fn Room.compare(edit self, member: Str) {
  expect @read(member, receive(member)) == []
  display = @displays[member]
  draft = display.draft else panic("the draft is sent at sign-in")
  expect lines_of(draft.clauses) == @trial.model.document.lines()
  expect draft.revision == @revision

  // The Trial's State has had no restarts, so this shows that they don't disturb the clauses' ids.
  expect draft.fingerprint == @trial.state.draft().hash

  @compare_list(display.list else panic("the proposals are sent at sign-in"))
  if not display.selection.is_empty() { @compare_preview(display) }
}

fn Room.compare_list(self, list: ProposalList) {
  meeting = @trial.model
  ready = meeting.with_standing(:ready)
  expect list.ready.map(it => it.proposal) == ready
  for it in list.ready {
    (id, motion) = (it.proposal, meeting.motions[it.proposal])
    expect (it.author, it.title) == (author_of(id).name, @latest(id).title)
    expect (it.version, it.builds_on) == (@versions[id].size, motion.base)
    expect it.collides_with == ready.filter(other => meeting.collide(id, other))

    numbers = motion.actions.filter_map(subject).map(name => meeting.document.number(name))
    expect Set.of(it.clauses) == Set.of(numbers.filter(number => number != "removed"))
  }

  expect list.need_rework.map(it => it.proposal) == meeting.with_standing(:needs_rework)
  for it in list.need_rework {
    blame = meeting.motions[it.proposal].blame else panic("rework has a reason")
    expect (it.author, it.title) == (author_of(it.proposal).name, @latest(it.proposal).title)
    expect it.reason.name == blame.reason and it.because_of == blame.because_of
  }
}

fn Room.compare_preview(self, display: Display) {
  selection = display.selection
  match display.preview {
    some(:preview(preview)) if not display.wants_redline => {
      expect @trial.obstacle(selection) is none
      expect Set.of(preview.proposals) == Set.of(selection.flat_map(id => @trial.model.chain(id)))
      if display.within is some(chosen) {
        within = preview.within else panic("a part says which clause it's within")
        shown = Excerpt { fingerprint: preview.fingerprint, within, clauses: preview.clauses }
        @trial.compare_part(shown, selection, chosen)
      } else {
        expect preview.within is none
        expect lines_of(preview.clauses) == @trial.model.preview(selection).lines()
        expect preview.fingerprint == fingerprint_of(@trial.state, selection)
      }
    }
    some(:redline(shown)) if display.wants_redline => {
      expect @trial.obstacle(selection) is none
      expect describe(shown.lists.value) == expected_lines(@trial.model, selection)
      expect Set.of(shown.proposals) == Set.of(selection.flat_map(id => @trial.model.chain(id)))
      expect shown.fingerprint == fingerprint_of(@trial.state, selection)
      expect shown.against == @trial.state.draft().hash
    }
    some(:no_preview(refusal)) => expect @trial.obstacle(selection) == refusal.code
    else => panic("a selection is answered in the form that was asked for")
  }
}

fn Room.compare_details(edit self, member: Str, id: Int) {
  (latest, standing) = (@latest(id), @trial.model.motions[id].standing)
  numbers = @trial.model.motions[id].named.map(((was, name)) => {
    number = @trial.model.document.number(name)
    NumberEntry { was, number: if number == "removed" { none } else { number } }
  })

  expected = Details {
    proposal: id,
    author: author_of(id).name,
    title: latest.title,
    version: @versions[id].size,
    builds_on: latest.builds_on,
    status: standing.name,
    changes: if standing is :withdrawn { none } else { latest.changes },
    numbers: if standing is :ready | :needs_rework { numbers } else { none },
  }

  expect @ask(member, :show(ProposalNumber { proposal: id })) == :proposal(expected)
}

fn Room.latest(self, id: Int) -> Submission {
  @versions[id].last() else panic("a proposal has a first version")
}
