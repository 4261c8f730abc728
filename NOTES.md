# Notes

## Open questions
None. The owner has settled the earlier questions, and their answers are under "Settled" below.

## Rules that must always hold
1. Accepting a proposal accepts just the proposals that the chair was shown, and changes the draft just as was shown, to exactly the text of its preview.
2. Proposals that don't overlap give the same text in either order, and it's the text of their joint preview.
3. A cross-reference follows its clause through renumbering, or is flagged if the clause is removed. It never points at another clause.
4. My proposal changes the words that I aimed it at, or is listed as needing rework. It never overwrites wording that I hadn't seen.
5. Every screen ends up with the current wording, the current list of proposals and the current preview or redline of its selection.
6. Only the chair changes the draft, and only I revise or withdraw my proposal.
7. Nothing that the server has confirmed is lost in a crash, and nothing is half done.
8. A redline hides nothing and invents nothing. A listed clause's kept and added runs are exactly its wording in the preview. Its kept and struck runs are its wording in the draft, apart from what kept references show. A clause in `renumbered` keeps its words, and one in neither list is the same in both texts.
9. The order of a selection makes no difference to a redline's three lists.
10. Accepting a proposal from its own redline changes the draft just as that redline showed.
11. Each clause that I'm shown in a part has the same `id`, `number`, `text` and `references` as in the whole preview, and they come in the same order.
12. The part that I chose never slips to another clause when the draft changes.
13. A proposal's `numbers` never points me at another clause than the one that I named.
14. Wording that I wrote as plain is never renumbered or flagged.

## Other rules

### Settled
- The chair accepts a text, not a version. If the author revises a proposal at the last moment and the preview keeps its text and its `proposals`, the acceptance goes through, though the new version may take more words and so send other proposals back.
- Members are trusted with load. Nothing limits a member's connections or pace, labels don't count toward the quotas, and every closed proposal stays in memory.
- A selection shows only on the connection that made it.
- Two proposals overlap if they take the same word, the same clause or the same place between clauses. Different words of one sentence don't overlap, so the group still has to judge whether they make sense together.
- Proposals that don't overlap may join two words, or spell a plain `[[1]]`, which isn't a reference and doesn't follow renumbering.
- Accepting a proposal that builds on a pending one accepts both, since its preview shows both.
- A reference to a clause doesn't collide with that clause's removal. Both can be accepted, in either order, and the reference is flagged.
- Whoever starts the server gives each member a token, and names one chair. A server holds one draft.
- The chair can't accept changes that a part doesn't show, even if they're only renumbering. A redline serves for that.
- `within` is looked up in the draft as it is when the `select` arrives, even if that draft has yet to reach the screen.
- A run of Chinese letters is one word.
- A `propose` that's sent twice makes two proposals.
- A `reason` says why a proposal was sent back, and isn't updated.
- A proposal's `clauses` leaves out subclauses and a move's new place.
- A request has 60 s to arrive.
- The data folder mustn't be swapped while it's in use.

### Redlines
- Each word keeps its own `by`, even in a clause that's added or removed. If proposal 1 strikes a word, and 2 builds on it and removes the clause, that word is struck by 1 and the rest by 2.
- A clause that one proposal adds and another moves is `added_by` the first. One that's moved and then removed is `removed_by` the second.
- Where marks touch, each side is read as a text of its own to find its whole words. A word that proposals have joined is one word. A plain `[[1]]` is brackets and a word, and never matches a reference.

### Parts
- A part has the whole preview's `fingerprint` only if the rest of that preview reads just as the draft does. A clause outside the part that's added, removed, reworded or renumbered, or whose references read differently, gives it a fingerprint that every request refuses as `outdated`. A clause that moves into the part is shown there, so it doesn't count.
- `within` can't name a clause that only a proposal adds.
- Once the chosen clause has left the draft, its part stays `"removed"` until the next `select`, even if the same wording is put back.
- `"within":null` is a `bad_request`. So is `within` with `"redline":true`, even if the selection is `[]`.

### The rest
- An earlier update serves for `accept` again if the draft is edited and then put back as it read. It no longer serves once one of its `proposals` has been accepted, though the text is the same.
- The order of an update's `proposals` makes no difference to its fingerprint.
- Revising a proposal sends back all that build on it, even if the revision doesn't touch their words.
- A proposal that needs rework stays so until it's revised, even if the old wording is put back. It counts toward the quotas meanwhile.
- A proposal whose base has been accepted carries on against the draft.
- The changes in one request mustn't overlap each other, except that several may put clauses in the same place, in the order given, or directly after a clause that's removed or moved. To move a subclause out and remove its parent, build one proposal on another.
- A proposal's `clauses` leaves out those that aren't in the draft yet.
- `numbers` counts a reference that a `strike` quotes, but not plain text that looks like one. It leaves out labels, and references that only go because their whole wording does.
- Revising a proposal gives the clauses that it adds new identities. So a proposal that was built on the earlier version gets no `number` for them, even once they're in the draft.
- A refused `select` leaves the earlier selection in place. A selection ends with its connection, and passes over proposals that have been accepted.
- New wording can't refer to a clause that doesn't exist, so it can't contain `[[removed]]` unless it's plain.
- A plain `[[name]]` is quoted whole, as a reference is. Striking it and writing it again without `plain` makes it one, and so does a new wording of the whole clause.
- A rewording that would spell `[[name]]` together with the text around it is refused, unless a plain rewording has a part in that.
- Wordings and titles can have tabs and line feeds, but no other control characters, and no marks that change the direction of text.
- A word ends at a space, a punctuation mark or a symbol, in any script, except for the marks that README.md puts inside one. Nothing else ends one, so a word directly after an emoji such as ⚠️ may have to be quoted with it.
- A proposal that an older server saved may have taken just part of a number or a contraction. It keeps that part, so its redline marks only that, and it doesn't collide with a saved proposal that took another part.
- A withdrawn proposal's changes are forgotten. Those of accepted and rejected ones are kept, but earlier versions of proposals and of the draft aren't.
- The limit on the draft's length applies at each acceptance. So near it, a proposal that shortens the draft may have to be accepted first.
- The connection is closed after a failed sign-in or a line that's too long. After any other error it stays open.
