# Reviews

## 2027-01-08, at 240ec5a

**No bug found.** The gaps below are ones that README.md or NOTES.md names. Each was seen on the built server, and is for the owner to decide.

### What was tried
- **Random meetings:** about 1,000, with 1,600 kills and restarts. 65,000 bundles gave the same text as a model written for this review. Collisions, acceptance in random orders, 34,000 redlines and 120,000 parts agreed with the whole previews.
- **Requests:** README.md's meeting, malformed JSON, repeated and misspelled fields, unusual spaces and invisible characters, and lines at 1 MiB and a byte either side. Also a line split around an update, a half-closed connection, and 100,000 requests sent without waiting.
- **Callers:** strangers, members doing what only the chair or the author may, 1,500 screens, an idle screen and one that stops reading.
- **Storage:** 25 kills or shutdowns while six members wrote, failing writes, a second server on the same folder, and a linked folder. Nothing confirmed was lost. With the journal cut short, altered or missing, the server refuses to start.
- **Size:** 250,000 clauses at depth 12, one clause of 420,000 words, a chain of 300 proposals, and 300 that all collide. No step took over about 5 s. Each edit of the longest draft adds 14 MB to the data folder, which passed 1.8 GB in 300 edits, though it shrank once on the way.

### For the owner to decide
Worst first. Each starts from this draft.

    1    Scope
    2    A peer may retry.
    2.1  Log it, as [[1]] says.
    3    See [[2]].
    4    Annex

1. **An earlier redline can accept a change that it didn't show.** Proposal 1 changes "may" to "shall", and the chair selects its redline, which lists only clause 2. The chair edits 4 to "Annex (normative)". The author revises 1 so that it also puts "Annex" back. Accepting with the first redline's `fingerprint` succeeds, and undoes the chair's edit. A newer redline is sent, but it can cross with the `accept`. NOTES.md lets an earlier redline serve, yet rule 10 says that the draft changes just as the redline showed. Should this be refused, or rule 10 be limited to the current redline?
2. **Wording that looks like a reference is taken for one.** Reword 4 to `Send {"matrix":[[1]]}.`, and then insert a clause after "0". The example now reads `{"matrix":[[2]]}`, and a redline would mark no words for that. `Mark it [[nodiscard]].` is refused, with "there's no clause nodiscard". A standard about JSON, C++ or JavaScript could need both. Should there be a way to write them as plain text?
3. **A proposal that needs rework points at its clauses only by their old numbers.** Proposal 1 removes 3. In one edit, the chair inserts a clause after "0" and rewords 3. The `need_rework` entry names no clause, `show` still says to remove "3", and the draft that it was written against isn't kept. Sending those changes again in a `revise` succeeds, and the proposal now removes "A peer may retry." and its subclause. Only its preview gives that away. Should the author be told the current numbers?
4. **The chair often can't accept from a part,** though the ticket says so. This is the open question in NOTES.md. Make 3 read `See [[2.1]].`, and propose only to insert a clause after "2.0". The part within "2" shows all that the author wrote, but its fingerprint is refused as `outdated`, since 3 would read `See [[2.2]].`
5. **A `select` that crosses a renumbering gets another clause.** The chair inserts a clause after "0". A member who hasn't read that update selects within "2", meaning "A peer may retry.", and gets "Scope" with no warning. The part then stays on "Scope". Should rule 12 cover this?
6. **Chinese can only be reworded a whole run at a time.** Reword 1 to `对端可以重试。`. Striking `可以` is refused, with "clause 1 doesn't have the words to strike". So any two changes between the same punctuation marks collide.
7. **A `propose` that's sent twice makes two proposals,** which collide with each other. A client that lost the reply has to look first, as README.md says.

Compatible proposals also gave `epost` and a plain `[[1]]`, as README.md describes. The owner has settled those.

## 2027-01-08, a second review, at 0196009

**No bug found.** This one looked where the first didn't. The first review's seven gaps still stand, and five more are below.

### What was tried
- **Everyone at once:** six connections, two of them the chair's, raced through 51,000 proposals, revisions, acceptances and other commands, while 12,000 more were reset just after signing in. Afterwards 1,268 open screens, with previews, parts and redlines, each matched a fresh connection. No sockets were left open.
- **Slow callers:** screens that read at 8 to 125 KB/s for 150 s while the longest draft kept changing, requests sent a byte at a time, and a connection that always had half a line waiting. Bursts of costly requests didn't hold up another member.
- **Restarts:** with a journal of 1.7 GB (3 s), after 50,000 closed proposals, with a different chair, and on data saved by the build from before redlines. Each kept what it had. In 300 edits of the longest draft, the journal reached 2.4 GB before it was rewritten to 14 MB, and the old and new ones are both on disk during a rewrite.
- **The data folder removed, replaced or emptied while in use:** the server logs it and stops confirming changes. When the folder was swapped for a copy, or the journal emptied, it first confirmed one more, which the files then in place didn't have.
- **Costly input:** quotations of 200,000 words that nearly match, 500 quotations from one clause, the group's whole quota, two rival chains of 150 proposals with 50 screens, and six redlines at once of 210,000 clauses. No step took over 5 s.
- **Odd input:** numbers out of range, bytes that aren't UTF-8, half a surrogate pair, 90,000 unknown fields, deep nesting with `type` last, bad `TOKENS`, and a port that's in use.

### For the owner to decide
Worst first. Each was seen on the built server, and starts from the first review's draft.

1. **A member can get someone else's proposal closed as accepted, without its wording.** Ann's proposal 1 changes "may" to "shall". Bob's 2 changes "Annex" to "Appendix", and the chair previews 2. Bob revises 2 to build on 1, and also to change "shall" back to "may". The fingerprint is the same, so the chair's `accept` of 2 succeeds, from a preview that listed only `[2]`. Clause 2 still says "may", but 1 has left the list, `show` calls it `accepted`, and Ann's `revise` is refused as `closed`. NOTES.md has settled that a late revision may send other proposals back, but their authors are told of that, and can revise them. Should it also be able to accept one that the chair never selected?
2. **An earlier part can accept a change that it didn't show,** as an earlier redline can (the first review's gap 1). Proposal 1 changes "may" to "shall", and the chair selects it within "2". The chair edits 4 to "Annex (normative)", and the author revises 1 so that it also puts "Annex" back. The new part is marked `partial-`, but accepting with the first one's `fingerprint` succeeds, and undoes the edit. Whatever is decided for redlines should cover parts too.
3. **Two changes to one number needn't collide.** Reword 4 to `Wait 1.5 s.` One proposal changes `1` to `2`, and another `5` to `75`. Neither is listed as colliding, and together they give `Wait 2.75 s.`, though their authors wrote 2.5 and 1.75. Likewise, changing `can` to `may` finds the `can` of `can't`, and gives `may't`. NOTES.md does say that any punctuation mark ends a word. Should one inside a number or a contraction?
4. **The reason for rework can go out of date.** Proposal 1 changes "may" to "shall", and 2 builds on it. The chair edits "may" to "can", which sends both back. After 1 is revised, and even after it's accepted, 2 is still listed as `base_needs_rework` because of 1. Its author may go on waiting for a base that's done. Should the reason be brought up to date?
5. **A proposal's `clauses` leaves out some that it affects.** One that moves 4 to after "2.1" lists only `["4"]`, one that removes 2 doesn't list 2.1, and one that inserts after "0" lists nothing. So a meeting that picks the proposals for section 2 by that list misses the move. README.md doesn't say which clauses count. Should a move's new place, and subclauses?

Also, a request that takes over 60 s to arrive ends the connection with no reply. README.md's limits don't mention that.
