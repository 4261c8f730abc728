# Reviews

## 2027-01-08, at 240ec5a

**No bug found.** The gaps below are ones that README.md or NOTES.md names. Each was seen on the built server, and is for the owner to decide.

### What was tried
- **Random meetings:** about 1,000, with 1,600 kills and restarts. 65,000 bundles gave the same text as a model written for this review. Collisions, acceptance in random orders, 34,000 redlines and 120,000 parts agreed with the whole previews.
- **Requests:** README.md's meeting, malformed JSON, repeated and misspelled fields, unusual spaces and invisible characters, and lines at 1 MiB and a byte either side. Also a line split around an update, a half-closed connection, and 100,000 requests sent without waiting.
- **Callers:** strangers, members doing what only the chair or the author may, 1,500 screens, an idle screen and one that stops reading.
- **Storage:** 25 kills or shutdowns while six members wrote, failing writes, a second server on the same folder, and a linked folder. Nothing confirmed was lost. With the journal cut short, altered or missing, the server refuses to start.
- **Size:** 250,000 clauses at depth 12, one clause of 420,000 words, a chain of 300 proposals, and 300 that all collide. No step took over about 5 s. Each edit of the longest draft adds 14 MB to the data folder, which passed 1.8 GB in 300 edits, though it shrank once on the way.

### For the owner to decide
Worst first. Each starts from this draft.

    1    Scope
    2    A peer may retry.
    2.1  Log it, as [[1]] says.
    3    See [[2]].
    4    Annex

1. **An earlier redline can accept a change that it didn't show.** Proposal 1 changes "may" to "shall", and the chair selects its redline, which lists only clause 2. The chair edits 4 to "Annex (normative)". The author revises 1 so that it also puts "Annex" back. Accepting with the first redline's `fingerprint` succeeds, and undoes the chair's edit. A newer redline is sent, but it can cross with the `accept`. NOTES.md lets an earlier redline serve, yet rule 10 says that the draft changes just as the redline showed. Should this be refused, or rule 10 be limited to the current redline?
2. **Wording that looks like a reference is taken for one.** Reword 4 to `Send {"matrix":[[1]]}.`, and then insert a clause after "0". The example now reads `{"matrix":[[2]]}`, and a redline would mark no words for that. `Mark it [[nodiscard]].` is refused, with "there's no clause nodiscard". A standard about JSON, C++ or JavaScript could need both. Should there be a way to write them as plain text?
3. **A proposal that needs rework points at its clauses only by their old numbers.** Proposal 1 removes 3. In one edit, the chair inserts a clause after "0" and rewords 3. The `need_rework` entry names no clause, `show` still says to remove "3", and the draft that it was written against isn't kept. Sending those changes again in a `revise` succeeds, and the proposal now removes "A peer may retry." and its subclause. Only its preview gives that away. Should the author be told the current numbers?
4. **The chair often can't accept from a part,** though the ticket says so. This is the open question in NOTES.md. Make 3 read `See [[2.1]].`, and propose only to insert a clause after "2.0". The part within "2" shows all that the author wrote, but its fingerprint is refused as `outdated`, since 3 would read `See [[2.2]].`
5. **A `select` that crosses a renumbering gets another clause.** The chair inserts a clause after "0". A member who hasn't read that update selects within "2", meaning "A peer may retry.", and gets "Scope" with no warning. The part then stays on "Scope". Should rule 12 cover this?
6. **Chinese can only be reworded a whole run at a time.** Reword 1 to `对端可以重试。`. Striking `可以` is refused, with "clause 1 doesn't have the words to strike". So any two changes between the same punctuation marks collide.
7. **A `propose` that's sent twice makes two proposals,** which collide with each other. A client that lost the reply has to look first, as README.md says.

Compatible proposals also gave `epost` and a plain `[[1]]`, as README.md describes. The owner has settled those.
