// Makes up bundles of changes for the random meetings, and writes them as a client would.
import random
import ./changes { Change, NewClause, PlainFlag, Reword }
import ./helpers { insert, move, remove }
import ./model { Action, Document, Name, Place, Section, Word, spell }

pub type Author {
  rng: random.Rng,
  names: Int = 0,
  // These two are about the bundle that's being made up.
  targets: List<Name> = [],  // the clauses that it can refer to, including its own
  places: List<Place> = [],  // the places that it has filled or vacated
}

pub fn Author.new(seed: u64) -> Author { Author { rng: random.new(seed) } }

// Returns a valid bundle, and any number of others whose changes overlap.
pub fn Author.make_up_bundle(
  edit self,
  document: Document,
  only_inserts: Bool,
) -> (List<Action>, List<List<Action>>) {
  (@targets, @places) = (document.sections.map(it => it.name), [])
  var actions = List<Action>(), misfits = List<List<Action>>()
  for _ in 0..=@rng.below(4) {
    // It goes anywhere in the bundle, so a label may be used before its clause.
    var longer = copy actions
    action = @make_up_action(document, only_inserts)
    longer.insert(@rng.below(actions.size + 1), action)
    if document.allows(longer) {
      actions = longer
      @note(action)
    } else {
      misfits.push(longer)
    }
  }

  if actions.is_empty() { actions.push(@make_up_insertion(:top)) }
  (actions, misfits)
}

fn Author.note(edit self, action: Action) {
  match action {
    :insert(place, sections) => {
      @places.push(place)
      @targets.extend(sections.map(it => it.name))
    }
    :move(name, place) => @places.extend([:after(name), place])
    :remove(name) => @places.push(:after(name))
    :strike(_, _, _) | :rewrite(_, _) => {}
  }
}

fn Author.make_up_action(edit self, document: Document, only_inserts: Bool) -> Action {
  place = @pick_place(document)
  if only_inserts { return @make_up_insertion(place) }
  section = @rng.choice(document.sections) else return @make_up_insertion(place)
  is_tall = document.family(section.name).any(it => it.depth - section.depth > 5)
  match @rng.below(9) {
    0 => :remove(section.name)
    1 | 2 => @make_up_insertion(place)
    3 | 4 if not is_tall => :move(section.name, place)
    5..=7 if not section.words.is_empty() => {
      struck = section.words[@rng.below(section.words.size)..].first_items(1 + @rng.below(2))
      :strike(section.name, struck, @make_up_words(@targets))
    }
    else => :rewrite(section.name, @make_up_words(@targets))
  }
}

// It picks shallow places, so that nothing gets near the limit on depth.
fn Author.pick_place(edit self, document: Document) -> Place {
  shallow = document.sections.filter(it => it.depth <= 4)
  reusable =
    @places.filter(place => place is not :after(name) or shallow.any(it => it.name == name))
  if @rng.below(2) == 0 and @rng.choice(reusable) is some(place) { return place }
  section = @rng.choice(shallow) else return :top
  match @rng.below(8) {
    0 => :top
    1..=3 => :first_under(section.name)
    else => :after(section.name)
  }
}

fn Author.make_up_insertion(edit self, place: Place) -> Action {
  count = if @rng.below(3) == 0 { 2 + @rng.below(3) } else { 1 }
  names = List.filled_by(count, _ => @new_name())
  targets = @targets + names
  var sections = List<Section>()
  for name in names {
    depth = 1 + @rng.below((sections.last()?.depth else 0) + 1)
    sections.push(Section { name, depth, words: @make_up_words(targets) })
  }

  :insert(place, sections)
}

fn Author.make_up_words(edit self, targets: [Name]) -> List<Word> {
  var words = List<Word>()
  has_examples = @rng.below(5) == 0  // One text can't have both those and references.
  for _ in 0..@rng.below(5) {
    name = @new_name()
    if has_examples and @rng.below(2) == 0 {
      words.push(:example(name, ["1", "2.1", "nodiscard", "removed"][@rng.below(4)]))
    } else if not has_examples and @rng.below(3) == 0 and @rng.choice(targets) is some(target) {
      words.push(:reference(name, target))
    } else {
      words.push(:plain(name))
    }
  }

  words
}

fn Author.new_name(edit self) -> Name {
  @names += 1
  @names
}

// ## Writing

pub fn write_bundle(document: Document, actions: [Action]) -> List<Change> {
  actions.map(action => match action {
    :strike(name, struck, added) => :reword(Reword {
      ..write_rewording(document, name, added),
      strike: spell(struck, to => document.number(to)),
    })
    :rewrite(name, added) => :reword(write_rewording(document, name, added))
    :insert(place, sections) => insert(
      write_place(document, place),
      write_clauses(document, Document { sections }, depth: 1, actions),
    )
    :remove(name) => remove(document.number(name))
    :move(name, place) => move(document.number(name), write_place(document, place))
  })
}

fn write_rewording(document: Document, name: Name, added: [Word]) -> Reword {
  Reword {
    clause: document.number(name),
    text: write_words(document, added),
    plain: flag_for(added),
  }
}

fn flag_for(words: [Word]) -> PlainFlag {
  if words.any(word => word is :example(_, _)) { some(some(true)) } else { none }
}

// A clause has a label just if its bundle refers to it.
fn write_clauses(
  document: Document,
  new: Document,
  depth: Int,
  bundle: [Action],
) -> List<NewClause> {
  new.sections.filter(it => it.depth == depth).map(it => NewClause {
    text: write_words(document, it.words),
    plain: flag_for(it.words),
    label: if bundle.any(action => refers_to(action, it.name)) { label(it.name) } else { none },
    clauses: write_clauses(document, Document { sections: new.family(it.name) }, depth + 1, bundle),
  })
}

fn refers_to(action: Action, name: Name) -> Bool {
  words = match action {
    :strike(_, _, added) | :rewrite(_, added) => added
    :insert(_, sections) => sections.flat_map(it => it.words)
    :remove(_) | :move(_, _) => []
  }

  words.any(word => word is :reference(_, to) and to == name)
}

fn label(name: Name) -> Text { "new-{name}" }

fn write_words(document: Document, words: [Word]) -> Text {
  spell(words, to => {
    if document.sections.any(it => it.name == to) { document.number(to) } else { label(to) }
  })
}

fn write_place(document: Document, place: Place) -> Text {
  match place {
    :top => "0"
    :after(name) => document.number(name)
    :first_under(name) => "{document.number(name)}.0"
  }
}
