# Notes

## Open questions
SPEC.md leaves these open. Each has the answer that the server gives today.

- **What if two proposals spell a reference between them?** In `[1]`, one may double the `[` and another the `]`. They don't overlap, so both can be accepted, and the `[[1]]` is plain text: it isn't in the clause's `references`, and stays `[[1]]` through renumbering. Refusing the second would keep the text from looking like a break of rule 3, but would make an exception to rule 2.
- **Does the chair accept a text, or a version of a proposal?** A text. If the author revises it at the last moment and the preview stays the same, the acceptance goes through, though the new version may take more words and so send other proposals back. The alternative is for `accept` to name the `version`.
- **Are members trusted not to wear the server out?** Yes. Nothing limits a member's connections or pace, labels don't count toward the quotas, and every closed proposal stays in memory. The alternative is a quota for each.
- **Whose screen mirrors a selection?** Only that of the connection which made it. One member's selection can't be put on the others' screens.
- **How close is an overlap?** Two proposals overlap if they take the same word, the same clause or the same place between clauses. Different words of one sentence don't overlap, so the group still has to judge whether they make sense together. That's so even if one joins two words: striking the `-` of `e-mail`, and changing its `mail` to `post`, gives `epost`.
- **What if the chair accepts a proposal that builds on a pending one?** Its preview shows both, so both are accepted.
- **Does a reference to a clause collide with that clause's removal?** No. Both can be accepted, in either order, and the reference is flagged.
- **Who is a member, and who chairs?** Whoever starts the server gives each member a token, and names one chair. A server holds one draft.

## Rules that must always hold
1. Accepting a proposal gives exactly the text that the chair saw in its preview.
2. Proposals that don't overlap give the same text in either order, and it's the text of their joint preview.
3. A cross-reference follows its clause through renumbering, or is flagged if the clause is removed. It never points at another clause.
4. My proposal changes the words that I aimed it at, or is listed as needing rework. It never overwrites wording that I hadn't seen.
5. Every screen ends up with the current wording, the current list of proposals and the current preview of its selection.
6. Only the chair changes the draft, and only I revise or withdraw my proposal.
7. Nothing that the server has confirmed is lost in a crash, and nothing is half done.

## Other rules
- Revising a proposal sends back all that build on it, even if the revision doesn't touch their words.
- A proposal that needs rework stays so until it's revised, even if the old wording is put back. It counts toward the quotas meanwhile.
- A proposal whose base has been accepted carries on against the draft.
- The changes in one request mustn't overlap each other, except that several may put clauses in the same place, in the order given, or directly after a clause that's removed or moved. To move a subclause out and remove its parent, build one proposal on another.
- A proposal's `clauses` leaves out those that aren't in the draft yet.
- A refused `select` leaves the earlier selection in place. A selection ends with its connection, and passes over proposals that have been accepted.
- New wording can't refer to a clause that doesn't exist, so it can't contain `[[removed]]`, and there's no way to write `[[name]]` as plain text. If separate proposals have spelled that between them, it's quoted whole, as a reference is, so striking it and writing it again makes it one.
- Wordings and titles can have tabs and line feeds, but no other control characters, and no marks that change the direction of text.
- A word ends at a space, a punctuation mark or a symbol, in any script. Nothing else ends one, so a run of Chinese or Thai letters is a single word, and a word directly after an emoji such as ⚠️ may have to be quoted with it.
- A withdrawn proposal's changes are forgotten. Those of accepted and rejected ones are kept, but earlier versions of proposals and of the draft aren't.
- The limit on the draft's length applies at each acceptance. So near it, a proposal that shortens the draft may have to be accepted first.
- The connection is closed after a failed sign-in or a line that's too long. After any other error it stays open.
