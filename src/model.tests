// A plain model of a meeting, which shares no code with the server.
//
// Every word and every clause has a name that's used only once, so the model needs no anchors. It
// keeps a proposal's changes by those names, and carries them out one at a time.

pub type Name = Int

// An example only looks like a reference, and has to stay just as it is.
pub type Word = plain(Name) | reference(name: Name, to: Name) | example(name: Name, inside: Text)
pub data Section { name: Name, depth: Int, words: List<Word> }
pub type Place = top | after(Name) | first_under(Name)

pub type Action =
  | strike(section: Name, struck: List<Word>, added: List<Word>)
  | rewrite(section: Name, added: List<Word>)
  | insert(Place, List<Section>)  // Those that go directly in the place have depth 1.
  | remove(Name)
  | move(Name, Place)

// Two proposals overlap if they take the same one of these.
pub type Part = word(Word) | wording(Name) | section(Name) | place(Place)

pub data Document { sections: List<Section> = [] }

fn Document.position(self, name: Name) -> Int {
  @sections.find_where(it => it.name == name) else panic("a change lost its clause")
}

// Returns a section and all that's under it.
pub fn Document.family(self, name: Name) -> List<Section> {
  at = @position(name)
  var end = at + 1
  while end < @sections.size and @sections[end].depth > @sections[at].depth { end += 1 }

  copy @sections[at..end]
}

pub fn Document.number(self, name: Name) -> Text {
  at = @sections.find_where(it => it.name == name) else return "removed"
  depth = @sections[at].depth
  parent = @sections[..at].find_last_where(it => it.depth < depth)
  rank = @sections[(parent else 0)..at + 1].count(it => it.depth == depth)
  if parent is some(i) { "{@number(@sections[i].name)}.{rank}" } else { "{rank}" }
}

// Each word brings its own space, so that any of them can be struck out cleanly.
pub fn spell(words: [Word], name_of: fn(Name) -> Text) -> Text {
  spelled = words.map(word => match word {
    :plain(name) => "w{name} "
    :reference(name, to) => "r{name}[[{name_of(to)}]] "
    :example(name, inside) => "e{name}[[{inside}]] "
  })

  spelled.join("")
}

// A clause's number, its text and its references.
pub type Line = (Text, Text, List<Text>)

pub fn Document.lines(self) -> List<Line> { @sections.map(it => @line(it)) }

fn Document.line(self, section: Section) -> Line {
  (
    @number(section.name),
    spell(section.words, to => @number(to)),
    section.words.filter_map(word => if word is :reference(_, to) { @number(to) } else { none }),
  )
}

fn Document.has(self, name: Name) -> Bool { @sections.any(it => it.name == name) }

fn Document.within(self, name: Name) -> List<Section> {
  if @has(name) { @family(name) } else { [] }
}

pub fn Document.lines_within(self, name: Name) -> List<Line> { @within(name).map(it => @line(it)) }

// Whether someone who has the draft, and this preview within one clause, has seen all that changes.
pub fn Document.changes_only_within(self, name: Name, draft: Document) -> Bool {
  (shown, replaced) = (@within(name), draft.within(name))
  draft.sections.all(it => @has(it.name) or replaced.has(it)) and @sections.all(it => {
    shown.has(it) or (draft.sections.has(it) and draft.line(it) == @line(it))
  })
}

pub fn Document.parts_taken(self, actions: [Action]) -> List<Part> {
  actions.flat_map(action => @parts_cleared(action))
    + actions.filter_map(destination).map(place => Part.place(place))
}

// A bundle may fill a place several times, and may fill the one after a clause that it takes away.
pub fn Document.allows(self, actions: [Action]) -> Bool {
  cleared = actions.flat_map(action => @parts_cleared(action))
  vacated = actions.filter_map(action => match action {
    :remove(name) | :move(name, _) => some(Place.after(name))
    else => none
  })

  Set.of(cleared).size == cleared.size
    and actions.filter_map(destination).all(it => vacated.has(it) or not cleared.has(:place(it)))
}

// The clause that an action is about, or that it inserts something after or under.
pub fn subject(action: Action) -> Name? {
  match action {
    :strike(name, _, _) | :rewrite(name, _) | :remove(name) | :move(name, _) => name
    :insert(:after(name) | :first_under(name), _) => name
    :insert(:top, _) => none
  }
}

// Returns the clauses that a bundle names, each with its number here. It names its own by labels.
pub fn Document.named_by(self, actions: [Action]) -> List<(Text, Name)> {
  @sections
    .filter(it => actions.any(action => mentions(action, it.name)))
    .map(it => (@number(it.name), it.name))
}

fn mentions(action: Action, name: Name) -> Bool {
  words = match action {
    :strike(_, struck, added) => struck + added
    :rewrite(_, added) => added
    :insert(_, sections) => sections.flat_map(it => it.words)
    :remove(_) | :move(_, _) => []
  }

  subject(action) == name
    or (destination(action) is some(:after(next_to) | :first_under(next_to)) and next_to == name)
    or words.any(word => word is :reference(_, to) and to == name)
}

fn destination(action: Action) -> Place? {
  match action {
    :insert(place, _) | :move(_, place) => place
    else => none
  }
}

fn Document.parts_cleared(self, action: Action) -> List<Part> {
  match action {
    :strike(_, struck, _) => struck.map(word => Part.word(word))
    :rewrite(name, _) => whole_wording(@family(name)[0])
    :insert(_, _) => []
    :remove(name) => @frame(name) + @family(name).flat_map(whole_wording)
    :move(name, _) => @frame(name)
  }
}

fn whole_wording(section: Section) -> List<Part> {
  [Part.wording(section.name)] + section.words.map(word => Part.word(word))
}

fn Document.frame(self, name: Name) -> List<Part> {
  @family(name).flat_map(it => [
    Part.section(it.name),
    Part.place(:after(it.name)),
    Part.place(:first_under(it.name)),
  ])
}

// Each destination is marked first, since the clause that it follows may be about to go.
fn Document.carry_out(edit self, actions: [Action]) {
  for i, action in reverse actions {
    if destination(action) is some(place) {
      @put(place, [Section { name: marker(i), depth: 1, words: [] }])
    }
  }

  for i, action in actions { @carry_out_one(action, :after(marker(i))) }
  @sections.retain(it => it.name > marker(0))
}

fn marker(action: Int) -> Name { -1 - action }

fn Document.carry_out_one(edit self, action: Action, marked: Place) {
  match action {
    :strike(name, struck, added) => {
      position = @position(name)
      edit words = @sections[position].words
      at = words.find(struck[0]) else panic("a change lost its words")
      if words[at..].first_items(struck.size) != struck {
        panic("a change would overwrite unseen words")
      }

      words = words[..at] + added + words[at + struck.size..]
    }
    :rewrite(name, added) => {
      position = @position(name)
      @sections[position].words = added
    }
    :insert(_, sections) => @put(marked, sections)
    :remove(name) => _ = @cut(name)
    :move(name, _) => {
      family = @cut(name)
      @put(marked, family)
    }
  }
}

fn Document.cut(edit self, name: Name) -> List<Section> {
  family = @family(name)
  @sections.retain(it => not family.has(it))
  family
}

fn Document.put(edit self, place: Place, family: [Section]) {
  (at, depth) = match place {
    :top => (0, 1)
    :after(name) => (@position(name) + @family(name).size, @family(name)[0].depth)
    :first_under(name) => (@position(name) + 1, @family(name)[0].depth + 1)
  }

  shifted = family.map(it => Section { ..it, depth: it.depth - family[0].depth + depth })
  @sections = @sections[..at] + shifted + @sections[at..]
}

// ## Proposals

pub type Standing = ready | needs_rework | accepted | rejected | withdrawn

// Why a proposal needs rework, in README.md's words.
pub data Blame { reason: Text, because_of: Int? = none }

pub data Motion {
  base: Int?,
  actions: List<Action>,
  parts: List<Part>,
  named: List<(Text, Name)>,
  standing: Standing = :ready,
  blame: Blame? = none,
}

pub data Meeting { document: Document = Document {}, motions: Map<Int, Motion> = Map() }

pub fn Meeting.with_standing(self, standing: Standing) -> List<Int> {
  @motions.keys().filter(id => @motions[id].standing == standing)
}

pub fn Meeting.chain(self, last: Int?) -> List<Int> {
  id = last else return []
  if @motions[id].standing is :accepted { [] } else { @chain(@motions[id].base) + [id] }
}

pub fn Meeting.collide(self, a: Int, b: Int) -> Bool {
  @chain(a).any(x => @chain(b).any(y => @overlap(x, y)))
}

// A proposal is free to change what those that it builds on have changed.
fn Meeting.overlap(self, a: Int, b: Int) -> Bool {
  not @chain(a).has(b) and not @chain(b).has(a) and @takes_any(a, @motions[b].parts)
}

fn Meeting.takes_any(self, id: Int, parts: [Part]) -> Bool {
  @motions[id].parts.any(part => parts.has(part))
}

pub fn Meeting.preview(self, ids: [Int]) -> Document {
  var trial = copy self
  for id in ids { trial.accept(id) }

  trial.document
}

pub fn Meeting.accept(edit self, id: Int) {
  for step in @chain(id) {
    rivals = @with_standing(:ready).filter(other => not @chain(other).has(step))
    @change_draft(@motions[step], rivals, Blame { reason: "overlaps_accepted", because_of: step })
    @motions[step].standing = :accepted
  }
}

pub fn Meeting.edit_draft(edit self, motion: Motion) {
  @change_draft(motion, @with_standing(:ready), Blame { reason: "overlaps_edit" })
}

fn Meeting.change_draft(edit self, motion: Motion, rivals: [Int], blame: Blame) {
  if @document.parts_taken(motion.actions) != motion.parts {
    panic("a change would take something that its author hadn't seen")
  }

  @document.carry_out(motion.actions)

  // If a proposal and its base take the same part, only the base takes it from the draft.
  losers = rivals.filter(id => {
    bases = @chain(@motions[id].base)
    @takes_any(id, motion.parts.filter(part => not bases.any(base => @takes_any(base, [part]))))
  })

  for id in losers { @send_back(id, blame) }
}

pub fn Meeting.revise(edit self, id: Int, take motion: Motion) {
  @send_back_built_on(id, "base_revised")
  @motions[id] = motion
}

pub fn Meeting.drop(edit self, id: Int, standing: Standing) {
  @motions[id] = Motion { ..@motions[id], standing, blame: none }
  @send_back_built_on(id, "base_dropped")
}

fn Meeting.send_back(edit self, id: Int, blame: Blame) {
  @motions[id] = Motion { ..@motions[id], standing: :needs_rework, blame }
  @send_back_built_on(id, "base_needs_rework")
}

fn Meeting.send_back_built_on(edit self, base: Int, reason: Str) {
  for id in @with_standing(:ready) {
    if @motions[id].base == base { @send_back(id, Blame { reason, because_of: base }) }
  }
}
