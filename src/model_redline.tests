// Says what a redline should show of the plain model's meeting. It shares no code with the server.
import ./model { Action, Document, Meeting, Name, Section, Word }

// A word, a space or a reference, with the proposal that struck or wrote it.
type Piece = text(Text) | reference(Name)
data Signed { piece: Piece, by: Int }

type Review { meeting: Meeting, plan: List<Int>, draft: Document, preview: Document }

// Returns a line for each entry of the three lists, as redline.tests writes them.
pub fn expected_lines(meeting: Meeting, selection: [Int]) -> List<Text> {
  plan = Set.of(selection.flat_map(id => meeting.chain(id))).keys()
  (draft, preview) = (meeting.document, meeting.preview(selection))
  review = Review { meeting, plan, draft, preview }
  var marked = List<Text>(), renumbered = List<Text>(), flagged = List<Text>()
  for it in preview.sections + draft.sections.filter(it => section(preview, it.name) is none) {
    (was, number) = (draft.number(it.name), preview.number(it.name))
    (before, after) = (words_in(draft, it.name), words_in(preview, it.name))
    (runs, references) = (review.runs(before, after), targets(after).map(to => preview.number(to)))
    if was == "removed" {
      marked.push("_ to {number}, added by {review.those_that(:add, it.name)[0]}: {runs}")
    } else if number == "removed" {
      marked.push("{was} to _, removed by {review.those_that(:remove, it.name)[0]}: {runs}")
    } else if review.those_that(:move, it.name).last() is some(by) {
      marked.push("{was} to {number}, moved by {by}: {runs}")
    } else if runs.contains("(-") or runs.contains("(+") {
      marked.push("{was} to {number}: {runs}")
    } else if was != number or targets(before).map(to => draft.number(to)) != references {
      renumbered.push("{was} becomes {number} [{references.join(" ")}]")
    }

    old_flags = targets(before).filter(to => section(draft, to) is none)
    if targets(after).any(to => section(preview, to) is none and not old_flags.has(to)) {
      flagged.push("{number} is flagged")
    }
  }

  marked + renumbered + flagged
}

fn section(document: Document, name: Name) -> Section? {
  document.sections.first_where(it => it.name == name)
}

fn words_in(document: Document, name: Name) -> List<Word> { section(document, name)?.words else [] }

fn targets(words: [Word]) -> List<Name> {
  words.filter_map(word => if word is :reference(_, to) { to } else { none })
}

// ## Who did what

type Deed = add | remove | move

// Returns the proposals that do that to the clause, or to one that it's under at the time.
fn Review.those_that(self, deed: Deed, name: Name) -> List<Int> {
  @plan.filter(id => {
    motion = @meeting.motions[id]
    motion.actions
      .flat_map(action => match (deed, action) {
        (:add, :insert(_, sections)) => sections
        (:remove, :remove(top)) | (:move, :move(top, _)) =>
          @meeting.preview(@meeting.chain(motion.base)).family(top)
        else => []
      })
      .any(it => it.name == name)
  })
}

fn Review.striker(self, word: Word) -> Int {
  @plan.filter(id => @meeting.motions[id].parts.has(:word(word)))[0]
}

fn Review.writer(self, word: Word) -> Int {
  @plan.filter(id => @meeting.motions[id].actions.flat_map(written).has(word))[0]
}

fn written(action: Action) -> List<Word> {
  match action {
    :strike(_, _, added) | :rewrite(_, added) => added
    :insert(_, sections) => sections.flat_map(it => it.words)
    :remove(_) | :move(_, _) => []
  }
}

// ## Runs

// No word is written twice, so those in both wordings are kept, and marks touch between them.
fn Review.runs(self, before: [Word], after: [Word]) -> Text {
  kept = before.filter(word => after.has(word))
  (struck, added) = (between(before, kept), between(after, kept))
  var marks = List<(Text, Text)>()
  for i in 0..=kept.size {
    marks += @mark(sign(struck[i], it => @striker(it)), sign(added[i], it => @writer(it)))
    if kept.get(i) is some(word) { marks += pieces(word).map(it => @keep(it)) }
  }

  var line = ""
  for i, (label, text) in marks {
    if i > 0 and marks[i - 1].0 == label { _ = line.pop() } else { line.add("({label}") }
    line.add("{text})")
  }

  line
}

fn between(words: [Word], kept: [Word]) -> List<List<Word>> {
  var stretches: List<List<Word>> = [[]]
  for word in words {
    if kept.has(word) { stretches.push([]) } else { stretches[stretches.size - 1].push(word) }
  }

  stretches
}

// Returns each piece's label and its text.
fn Review.mark(self, take struck: List<Signed>, take added: List<Signed>) -> List<(Text, Text)> {
  var marks = List<(Text, Text)>(), ending = List<(Text, Text)>()
  while not added.is_empty() and struck.first()?.piece == added[0].piece {
    _ = struck.remove(0)
    marks.push(@keep(added.remove(0).piece))
  }

  while not added.is_empty() and struck.last()?.piece == added.last()?.piece {
    _ = struck.pop()
    ending.insert(0, @keep(added.remove(added.size - 1).piece))
  }

  for it in struck { marks.push(("-{it.by} ", show(it.piece, @draft))) }
  for it in added { marks.push(("+{it.by} ", show(it.piece, @preview))) }

  marks + ending
}

fn Review.keep(self, piece: Piece) -> (Text, Text) { ("", show(piece, @preview)) }

fn sign(words: [Word], by: fn(Word) -> Int) -> List<Signed> {
  words.flat_map(word => pieces(word).map(piece => Signed { piece, by: by(word) }))
}

fn pieces(word: Word) -> List<Piece> {
  match word {
    :plain(name) => [:text("w{name}"), :text(" ")]
    :reference(name, to) => [:text("r{name}"), :reference(to), :text(" ")]
    :example(name, inside) => ["e{name}", "[", "[", inside, "]", "]", " "].map(it => Piece.text(it))
  }
}

fn show(piece: Piece, document: Document) -> Text {
  match piece {
    :text(text) => text
    :reference(to) => "[[{document.number(to)}]]"
  }
}
