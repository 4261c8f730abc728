# Notes

## Open questions
SPEC.md leaves these open. Each has the answer that the server gives today.

- **How close is an overlap?** Two proposals overlap if they take the same word, the same clause or the same place between clauses. Different words of one sentence don't overlap, so the group still has to judge whether they make sense together.
- **What if the chair accepts a proposal that builds on a pending one?** Its preview shows both, so both are accepted.
- **Does a reference to a clause collide with that clause's removal?** No. Both can be accepted, in either order, and the reference is flagged.
- **Who is a member, and who chairs?** Whoever starts the server gives each member a token, and names one chair. A server holds one draft.

## Rules that must always hold
1. Accepting a proposal gives exactly the text that the chair saw in its preview.
2. Proposals that don't overlap give the same text in either order, and it's the text of their joint preview.
3. A cross-reference follows its clause through renumbering, or is flagged if the clause is removed. It never points at another clause.
4. My proposal changes the words that I aimed it at, or is listed as needing rework. It never overwrites wording that I hadn't seen.
5. Every screen ends up with the current wording, the current list of proposals and the current preview of its selection.
6. Only the chair changes the draft, and only I revise or withdraw my proposal.
7. Nothing that the server has confirmed is lost in a crash, and nothing is half done.
