# Notes

## Open questions
None.

## Rules that must always hold
1. Accepting a proposal accepts just the proposals that the chair was shown, and changes the draft just as its preview or redline showed, to exactly the text of its preview.
2. Order makes no difference. Proposals that don't overlap give the text of their joint preview in whichever order they're accepted, and the same redline in whichever order they're selected.
3. A cross-reference follows its clause through renumbering, or is flagged if the clause is removed. It never points at another clause.
4. My proposal changes the words that I aimed it at, or is listed as needing rework. It never overwrites wording that I hadn't seen.
5. Every screen ends up with the current wording, the current list of proposals and the current preview or redline of its selection.
6. Only the chair changes the draft, and only I revise or withdraw my proposal.
7. Nothing that the server has confirmed is lost in a crash, and nothing is half done.
8. A redline hides nothing and invents nothing. A listed clause's kept and added runs are exactly its wording in the preview. Its kept and struck runs are its wording in the draft, apart from what kept references show. A clause in `renumbered` keeps its words, and one in neither list is the same in both texts.
9. The part that I chose shows its clauses just as the whole preview does, in the same order, and never slips to another clause when the draft changes.
10. A proposal's `numbers` never points me at another clause than the one that I named.
11. Wording that I wrote as plain is never renumbered or flagged.

## Other rules

### Proposals
- The changes in one request mustn't overlap each other, except that several may put clauses in the same place, in the order given, or directly after a clause that's removed or moved. To move a subclause out and remove its parent, build one proposal on another.
- A reference to a clause doesn't collide with that clause's removal. Both can be accepted, in either order, and the reference is flagged.
- A proposal whose base has been accepted carries on against the draft.
- Revising a proposal sends back all that build on it, even if the revision doesn't touch their words.
- A proposal that needs rework stays so until it's revised, even if the old wording is put back. It counts toward the quotas meanwhile.
- A proposal's `clauses` leaves out those that aren't in the draft yet.
- `numbers` counts a reference that a `strike` quotes, but not plain text that looks like one. It leaves out labels, and references that only go because their whole wording does.
- Revising a proposal gives the clauses that it adds new identities. So a proposal that was built on the earlier version gets no `number` for them, even once they're in the draft.
- A withdrawn proposal's changes are forgotten. Those of accepted and rejected ones are kept, but earlier versions of proposals and of the draft aren't.

### Accepting
- A late revision that's still accepted may take more words than the version that the chair saw, and so send other proposals back.
- An earlier update serves for `accept` again if the draft is edited and then put back as it read. It no longer serves once one of its `proposals` has been accepted, though the text is the same.
- The order of an update's `proposals` makes no difference to its fingerprint.
- The limit on the draft's length applies at each acceptance. So near it, a proposal that shortens the draft may have to be accepted first.

### Wording
- Wordings and titles can have tabs and line feeds, but no other control characters, and no marks that change the direction of text.
- Only a space, a punctuation mark or a symbol ends a word, in any script. So a word directly after an emoji such as ⚠️ may have to be quoted with it.
- New wording can't refer to a clause that doesn't exist, so it can't contain `[[removed]]` unless it's plain.
- A plain `[[name]]` is quoted whole, as a reference is. Striking it and writing it again without `plain` makes it one, and so does a new wording of the whole clause.
- A rewording that would spell `[[name]]` together with the text around it is refused, unless a plain rewording has a part in that.
- A proposal that an older server saved may have taken just part of a number or a contraction. It keeps that part, so its redline marks only that, and it doesn't collide with a saved proposal that took another part.

### Selections
- A selection ends with its connection, and passes over proposals that have been accepted.
- In a redline, each word keeps its own `by`, even in a clause that's added or removed. If proposal 1 strikes a word, and 2 builds on it and removes the clause, that word is struck by 1 and the rest by 2.
- A clause that one proposal adds and another moves is `added_by` the first. One that's moved and then removed is `removed_by` the second.
- Where marks touch, each side is read as a text of its own to find its whole words. A word that proposals have joined is one word. A plain `[[1]]` is brackets and a word, and never matches a reference.
- A clause that moves into a part is shown there, so it doesn't count as a change that the part leaves out.
- Once a part's clause has left the draft, the part stays `"removed"` until the next `select`, even if the same wording is put back.

### Connections
- Members are trusted with load. Nothing limits a member's connections or pace, labels don't count toward the quotas, and every closed proposal stays in memory.
- The connection is closed after a failed sign-in or a line that's too long. After any other error it stays open.
