# Live draft

This is a TCP server for a working group that edits a standard during its meetings. Members propose changes to the draft's numbered clauses. The server keeps each proposal attached to its words as the draft changes, and shows which proposals collide. Anyone can preview a set that doesn't collide, or see it as a redline, which marks what would change. When the chair accepts a proposal, every screen gets the new wording, the renumbered cross-references and the list of proposals that now need rework.

It has no screen of its own. A client connects to it, and they exchange lines of JSON.

## Running it

Build the server and start it, from the top of this project:

    stet build
    TOKENS=cat:cat-example-token,ann:ann-example-token tmp/main --listen 127.0.0.1:7000 --chair cat

`TOKENS` gives each member a name and a token to sign in with, and `--chair` names the one who chairs. In real use, make each token from 16 random bytes. Connections aren't encrypted, so outside a trusted network, use a TLS or SSH tunnel.

A server holds one draft, which starts out empty. It saves the draft and its proposals in the folder `data`, or in the one that `--data` names. Don't swap or empty that folder while the server is running, or it may confirm a change that's then lost.

## A first meeting

With that new server running, save this as meeting.py, and run `python3 meeting.py` in another terminal. It signs in as the chair, writes a draft, makes a proposal, previews it and accepts it.

```python
import json
import socket

server = socket.create_connection(("127.0.0.1", 7000)).makefile("rw", encoding="utf-8")

def ask(kind, wait_for, **fields):
    """Sends a request, and returns the next message of the type that it waits for."""
    print(json.dumps({"type": kind, **fields}), file=server, flush=True)
    for message in map(json.loads, server):
        assert message["type"] != "error", message
        if message["type"] == wait_for:
            return message

def show(heading, text):
    print(heading, *(f"  {it['number']} {it['text']}" for it in text["clauses"]), sep="\n")

draft = ask("hello", "draft", token="cat-example-token")
clauses = [{"text": "A peer may retry.", "label": "retry"}, {"text": "See [[retry]]."}]
changes = [{"type": "insert", "after": "0", "clauses": clauses}]
draft = ask("edit_draft", "draft", seen=draft["fingerprint"], changes=changes)
show("Draft:", draft)

changes = [
    {"type": "insert", "after": "0", "clauses": [{"text": "Scope"}]},
    {"type": "reword", "clause": "1", "strike": "may", "text": "shall"},
]
reply = ask("propose", "proposed", title="Add a scope", seen=draft["fingerprint"], changes=changes)
preview = ask("select", "preview", proposals=[reply["proposal"]])
show("Preview:", preview)

draft = ask("accept", "draft", proposal=reply["proposal"], seen=preview["fingerprint"])
show("New draft:", draft)
```

It prints this. The cross-reference follows its clause from 1 to 2.

```text
Draft:
  1 A peer may retry.
  2 See [[1]].
Preview:
  1 Scope
  2 A peer shall retry.
  3 See [[2]].
New draft:
  1 Scope
  2 A peer shall retry.
  3 See [[2]].
```

To start again from an empty draft, stop the server, and start it with `--data` and a new folder.

## The protocol

Each message is one line of JSON, in UTF-8. A client sends requests, and the server sends replies and updates. Here is the same meeting on a new server, with a second proposal that collides with the first. The chair sends the lines marked `>`, and gets those marked `<`.

```
> {"type":"hello","token":"cat-example-token"}
< {"type":"welcome","member":"cat","chair":"cat"}
< {"type":"draft","revision":0,"fingerprint":"4f53cda18c2baa0c0354bb5f9a3ecbe5","clauses":[]}
< {"type":"proposals","ready":[],"need_rework":[]}

> {"type":"edit_draft","seen":"4f53cda18c2baa0c0354bb5f9a3ecbe5","changes":[{"type":"insert","after":"0","clauses":[{"text":"A peer may retry.","label":"retry"},{"text":"See [[retry]]."}]}]}
< {"type":"ok"}
< {"type":"draft","revision":1,"fingerprint":"ab043cf38fbb7ad42029be35c0fb244d","clauses":[{"id":1,"number":"1","text":"A peer may retry.","references":[]},{"id":2,"number":"2","text":"See [[1]].","references":["1"]}]}
< {"type":"proposals","ready":[],"need_rework":[]}

> {"type":"propose","title":"Add a scope","seen":"ab043cf38fbb7ad42029be35c0fb244d","changes":[{"type":"insert","after":"0","clauses":[{"text":"Scope"}]},{"type":"reword","clause":"1","strike":"may","text":"shall"}]}
< {"type":"proposed","proposal":1}
< {"type":"proposals","ready":[{"proposal":1,"author":"cat","title":"Add a scope","version":1,"clauses":["1"],"collides_with":[]}],"need_rework":[]}

> {"type":"propose","title":"No retries","seen":"ab043cf38fbb7ad42029be35c0fb244d","changes":[{"type":"remove","clause":"1"}]}
< {"type":"proposed","proposal":2}
< {"type":"proposals","ready":[{"proposal":1,"author":"cat","title":"Add a scope","version":1,"clauses":["1"],"collides_with":[2]},{"proposal":2,"author":"cat","title":"No retries","version":1,"clauses":["1"],"collides_with":[1]}],"need_rework":[]}

> {"type":"select","proposals":[1]}
< {"type":"ok"}
< {"type":"preview","proposals":[1],"fingerprint":"2710a0fa6b33061bda51ad056d76b96b-ab043cf38fbb7ad42029be35c0fb244d-1","clauses":[{"id":24,"number":"1","text":"Scope","references":[]},{"id":1,"number":"2","text":"A peer shall retry.","references":[]},{"id":2,"number":"3","text":"See [[2]].","references":["2"]}]}

> {"type":"accept","proposal":1,"seen":"2710a0fa6b33061bda51ad056d76b96b-ab043cf38fbb7ad42029be35c0fb244d-1"}
< {"type":"ok"}
< {"type":"draft","revision":2,"fingerprint":"2710a0fa6b33061bda51ad056d76b96b","clauses":[{"id":24,"number":"1","text":"Scope","references":[]},{"id":1,"number":"2","text":"A peer shall retry.","references":[]},{"id":2,"number":"3","text":"See [[2]].","references":["2"]}]}
< {"type":"proposals","ready":[],"need_rework":[{"proposal":2,"author":"cat","title":"No retries","reason":"overlaps_accepted","because_of":1}]}
< {"type":"preview","proposals":[],"fingerprint":"2710a0fa6b33061bda51ad056d76b96b","clauses":[{"id":24,"number":"1","text":"Scope","references":[]},{"id":1,"number":"2","text":"A peer shall retry.","references":[]},{"id":2,"number":"3","text":"See [[2]].","references":["2"]}]}
```

### Requests

Each request gets one reply, in order, and a change is on disk before it's confirmed. Fields in brackets are optional.

| `type` | Fields | Who | Reply |
|-|-|-|-|
| `hello` | `token` | Everyone, first | `welcome` |
| `propose` | `title`, [`builds_on`], `seen`, `changes` | Any member | `proposed` |
| `revise` | `proposal`, and the fields of `propose` | Its author | `ok` |
| `withdraw` | `proposal` | Its author | `ok` |
| `show` | `proposal` | Any member | `proposal`, with its `status`, its `changes` as they were written, and its `numbers` if it's open |
| `select` | `proposals` to preview on this connection, or `[]` to stop, and [`redline`] or [`within`] | Any member | `ok` |
| `accept` | `proposal`, `seen` | The chair | `ok` |
| `reject` | `proposal` | The chair | `ok` |
| `edit_draft` | `seen`, `changes` | The chair | `ok` |

`seen` is the `fingerprint` of the text that you were looking at. For `accept`, that's the proposal's own preview or redline. With `builds_on`, it's the preview of that proposal. Otherwise it's the draft. If the text is different now, or you saw only a part that leaves changes out, the request is refused as `outdated`.

Accepting a proposal also accepts the pending ones that it builds on, since its preview shows them. An `accept` is `outdated` unless it would accept just the `proposals` that the update listed, and the draft reads as it did for that update. A late revision that keeps the same text and `proposals` is still accepted. The other requests go only by the text, so they take the fingerprint of any update that showed it. A selection with nothing pending has the draft's fingerprint. Send a fingerprint back whole, and don't rely on its form.

A refused request changes nothing, and gets an `error` with a `message` and one of these as its `code`: `bad_request`, `bad_token`, `bad_change`, `not_allowed`, `outdated`, `unknown_proposal`, `unknown_clause`, `closed`, `needs_rework`, `collision`, `too_large` or `try_later`. If the reply is `unconfirmed`, or none comes, the change may have been saved, so reconnect and look before you send it again. On a slow disk it may only show up a little later, as an update, and a `propose` that's sent twice makes two proposals.

### Changes

| `type` | Fields | What it does |
|-|-|-|
| `reword` | `clause`, [`strike`], `text`, [`plain`] | Puts `text` in place of the passage that `strike` quotes, or else of the clause's whole wording. The passage has to be whole words, and to occur just once in the clause. |
| `insert` | `after`, `clauses` | Adds clauses, each with `text`, [`plain`], [`label`] and [`clauses`] of its own. |
| `remove` | `clause` | Removes a clause and its subclauses. |
| `move` | `clause`, `after` | Moves a clause and its subclauses. |

`"after":"3.1"` is the place of a new 3.2. Write `"3.0"` for the first place under clause 3, and `"0"` for the top of the draft. All the changes in a request use the numbers of the text that was `seen`.

A word ends at a space, a punctuation mark or a symbol. But a `.` or `,` directly between two digits (0 to 9) is part of the word, and so is a `'` or `’` directly between two words. So `1.5` and `can't` are each one word. So is a run of Chinese or Thai letters, which can only be struck whole.

A cross-reference is written `[[3.1]]`, or `[[label]]` for a clause that the same request adds. A draft or a preview shows it with its clause's current number, or as `[[removed]]`, and lists it the same way in the clause's `references`.

With `"plain":true`, that one `text` has no references, whatever it spells, and is shown just as written. Use it for an example such as `{"matrix":[[1]]}` or `[[nodiscard]]`. It doesn't affect subclauses or `strike`, and a `plain` that isn't true or false is a `bad_request`.

The `changes` that `show` returns keep the numbers that they were written with. To rework them, use its `numbers`, as in `[{"was":"3","number":"4"},{"was":"4"}]`. That has an entry for each clause that the changes name by number, in `clause`, `after` or a reference, in the order of the text that they were written against. `"2.0"` names clause 2, and `"0"` names none. `was` is the number as written, and `number` is the clause's in the current draft, left out if the draft lacks it. A closed proposal has no `numbers`, and nor does one that an older server saved, until it's revised.

Two proposals **overlap** if they take the same thing:

- A rewording takes the words that it strikes. To add words, strike a neighbor and repeat it.
- An insertion takes its place.
- A removal takes the clause and its subclauses, their words, and the places in and directly after it.
- A move takes what a removal would, and its new place, but not the words. So rewordings follow a clause that moves.

Proposals **collide** if they overlap, counting the pending ones that they build on.

Proposals that don't overlap can still give a text that neither author wrote, and the server doesn't refuse it:

- They may join two words. Striking the `-` of `e-mail`, and changing its `mail` to `post`, gives `epost`.
- They may spell a plain `[[1]]`, as when one doubles the `[` of `[1]` and another the `]`. That isn't a reference, so it isn't in the clause's `references`, and doesn't follow renumbering.

### Updates

These come unasked, between replies. Each replaces the last of its kind, and a slow screen skips to the latest. A client can send up to 1 MiB before it reads them, but is disconnected if the server has to wait 60 s for it to read anything.

| `type` | When | What it has |
|-|-|-|
| `draft` | At sign-in, and when the draft changes | All the clauses, and their `fingerprint` |
| `proposals` | At sign-in, and after every change | The open proposals. Those that are `ready` have `collides_with`, and the current numbers of their `clauses`. Those that `need_rework` have a `reason`, and `because_of` if another proposal is the cause. |
| `preview` | After `select`, and when the draft or those proposals change | The text with the selection applied, its `fingerprint`, and the pending `proposals` that went into it. With `within`, it has just one part, as under Parts below. |
| `redline` | In place of `preview`, if the `select` had `"redline":true` | Just what would change, as under Redlines below |
| `no_preview` | In place of either, while the selection can't be shown | A `code` and a `message` |

The reasons for rework are `overlaps_accepted`, `overlaps_edit`, `base_needs_rework`, `base_revised` and `base_dropped`. A `reason` says why the proposal was sent back, and isn't updated, so `base_needs_rework` stays even once the base has been accepted. A `revise` makes the proposal ready again.

A proposal's `clauses` are those that its changes reword, remove or move, or insert something after or under. That leaves out their subclauses, and a move's new place.

### Parts

To preview just the section in hand, give `select` the number of a clause in the current draft as `within`. In the meeting above, the chair could have asked for clause 1:

```
> {"type":"select","proposals":[1],"within":"1"}
< {"type":"ok"}
< {"type":"preview","proposals":[1],"fingerprint":"partial-2710a0fa6b33061bda51ad056d76b96b-ab043cf38fbb7ad42029be35c0fb244d-1","within":"2","clauses":[{"id":1,"number":"2","text":"A peer shall retry.","references":[]}]}
```

- The number is looked up when the `select` arrives, so one that crosses a renumbering gets the clause that has that number by then.
- Each `preview` on that connection then has that clause and its subclauses, just as the whole preview has them.
- Its `within` is the clause's number in the preview, since the part follows its clause when that's renumbered or moved. If the preview lacks the clause, `within` is `"removed"` and `clauses` is empty.
- If the rest of the preview reads just as the draft does, the `fingerprint` is the whole preview's, so the chair can accept from the part, and a member can build on it.
- Otherwise there are changes that the part doesn't show, even if they're only new numbers. The `fingerprint` then begins with `partial-`, and is refused as `outdated`. To accept or build on that text, select it whole or as a redline. Above, proposal 1 also adds a clause and renumbers another.
- A number that no clause of the draft has is refused as `unknown_clause`, unless the selection is refused anyway, or is `[]`. A refused `select` keeps the earlier part, and one without `within` goes back to the whole text.
- A `within` that isn't a string, or that comes with `"redline":true`, is a `bad_request`, even if the selection is `[]`.

### Redlines

A `redline` compares the current draft with the selection's preview. It has the preview's `proposals` and `fingerprint`, so the chair can accept from it, and the draft's fingerprint as `against`. In the meeting above, the chair could have asked for one:

```
> {"type":"select","proposals":[1],"redline":true}
< {"type":"ok"}
< {"type":"redline","proposals":[1],"fingerprint":"2710a0fa6b33061bda51ad056d76b96b-ab043cf38fbb7ad42029be35c0fb244d-1","against":"ab043cf38fbb7ad42029be35c0fb244d","clauses":[{"id":24,"number":"1","added_by":1,"runs":[{"type":"added","text":"Scope","by":1}]},{"id":1,"was":"1","number":"2","runs":[{"type":"kept","text":"A peer "},{"type":"struck","text":"may","by":1},{"type":"added","text":"shall","by":1},{"type":"kept","text":" retry."}]}],"renumbered":[{"id":2,"was":"2","number":"3","references":["2"]}],"flagged":[]}
```

| List | What's in it | Each entry has |
|-|-|-|
| `clauses` | Each clause that's added, removed or moved, or has struck or added words. Those in the preview come first, in its order, and then the removed ones, in the draft's. | `id`, `was` (its number in the draft, unless it's added), `number` (in the preview, unless it's removed), `runs`, and at most one of `added_by`, `removed_by` and `moved_by` |
| `renumbered` | Every other clause whose number or `references` would differ, in the preview's order | `id`, `was`, `number` and the preview's `references` |
| `flagged` | The clauses that refer to one which the preview lacks, in order. A reference doesn't count if the draft already flags that clause for the same target. | Just its number in the preview |

Subclauses that go with their parent are marked too. `moved_by` is for a clause in both texts, even if its number stays, and names the last proposal to move it.

`runs` is the clause's whole wording. Each run has a `type` (`kept`, `struck` or `added`) and its `text`, and struck and added runs name their proposal in `by`.

- The marks follow the words that each proposal took and wrote. An added clause is all added, and a removed one all struck.
- Where marks touch, everything struck comes before everything added. Whole words, spaces, punctuation and references that both sides begin with are shown as kept, and then those that both end with. References match if they point at the same clause.
- Kept and added runs write references with the preview's numbers, and struck runs with the draft's. Renumbering alone marks nothing.
- No run is empty, and neighbors with the same `type` and `by` are one run.
- Pending proposals that the selection builds on count under their own numbers. Words or clauses that one adds and another takes out again don't appear.

### Limits

A request can have 1 MiB and 500 changes, a title 300 bytes, and a selection 1,000 entries. A request has 60 s to arrive, or the connection ends with no reply. Clauses nest 12 deep. A draft or a preview can have about 350,000 words. Each member can have 100 open proposals that add or take out about 90,000 words in all, and the group 300 with about 700,000.

On four cores, an acceptance reached 50 screens with their own previews of a 100,000-word draft in 0.5 s. With 100 screens and the longest draft, it took 3 s and under 1 GB. On that draft, a preview of 299 proposals took 0.09 s, and their redline 0.13 s. A part is cut from the whole preview, so it takes the server about as long, though less is sent.

Each edit of the longest draft adds about 14 MB to the data folder. In 300 such edits it reached 2.4 GB before the server compacted it.

## What's proved, and what's tested

A proof holds for every input, and a test only for those that it tries. The rules are numbered as in NOTES.md.

### Proved

- **The chair gets what was shown (rule 1).** Accepting a proposal makes the draft exactly its preview, and accepts just that proposal and the pending ones that it builds on. It goes through only with a fingerprint that names that text, those proposals and the current draft.
- **Order makes no difference (rule 2).** Proposals are listed as colliding just when they overlap, counting the pending ones that they build on. Ready proposals that don't collide have a joint preview, which applies just them and those that they build on, and accepting them in any order gives that text. Only the limit on length can stop either. A selection has no preview if two of its proposals collide, or if one is neither ready nor accepted.
- **References follow their clauses (rule 3).** In a draft or a preview, each one shows the number that its clause has there, or `[[removed]]` if that clause is gone. No two clauses share a number.
- **A proposal keeps to its words (rule 4).** Changes are taken only with a fingerprint that names the text which they apply to, and a proposal's are saved as written. Whenever it's previewed or accepted, the very words and places that it took are still there. An acceptance or an edit sends back for rework the proposals that it overlaps, those that build on them, and no others.
- **Only the right member can act (rule 6).** Only the chair can accept, reject or edit, and only accepting and editing change the draft. Only the member who made a proposal can revise or withdraw it.
- **A redline hides nothing and invents nothing (rule 8).** Every selection that has a preview has a redline, which compares the current draft with that preview. It lists each clause that differs, with its true numbers, and its runs spell the old wording and the new. `flagged` has just the clauses that gain a reference to a removed one.
- **A part is true to the whole (rules 1 and 9).** It has just the chosen clause and its subclauses, as the whole preview has them, and it stays with that clause as numbers change. It has the whole preview's fingerprint only if it leaves no change out.
- **`numbers` keeps to its clauses (rule 10).** Each entry gives the current number of the clause that had the written number in the author's text, or none if the draft lacks it.
- **Plain wording stays plain (rule 11).** A `text` that's read as plain gets no references.

### Where the proofs stop

- A fingerprint names each text by a hash. That different texts have different hashes is only tested, and so is that a screen's fingerprint is made from what the screen is sent.
- The proofs know a clause by its `id`. That a moved clause keeps its `id`, and that a new one gets its own, is only tested. So that much of rules 3, 8, 9 and 10 isn't proved.
- Rules 2 and 4 rest on the saved proposals agreeing with each other and with the draft. That's proved of a new server and after every command. Nothing checks it as the data is loaded, so the store is trusted to give back what was saved.
- Rules 1, 3, 8, 9 and 10 rest on a draft's clauses and hash being well formed. That's proved separately, of the one function which makes or loads a draft.
- The proofs cover the requests that finish. It isn't proved that every one does, that none panics, or that every valid proposal or edit is taken.
- The code between a connection and the proved rules is only tested. It finds who is asking and whether they're the chair, passes each request on, and writes the replies and updates.

### Only tested

- **Reading a change.** Tests check where words end, that a change takes the words and places which its author named, that it puts in what they wrote, and that `[[3.1]]` is tied to clause 3.1. They also check that each `plain` is heeded, and that plain wording is shown as written.
- **Numbering and lists.** Tests check that clauses are numbered 1, 1.1, 2 and so on, which entries a proposal's `clauses` and `numbers` have and in what order, and the `reason` and `because_of` for rework.
- **The rest of a redline.** Tests check which proposal each mark names, that a move is listed as one, that no more is marked or listed than need be, and how runs and lists are ordered and joined. They also check that a selection's order makes no difference to it (rule 2).
- **The rest of a part.** Tests check that it does get the whole preview's fingerprint when it leaves nothing out, that a `partial-` one is refused, which `select` is refused, and that a screen is sent the part that it chose.
- **The running server.** Tests check that screens catch up (rule 5), that a crash loses nothing confirmed (rule 7), and sign-in, the protocol and the limits.

Besides their examples, the tests compare random meetings and wordings with separate, plain models. They run the whole server on a simulated network and disk, where requests race and the disk or the power fails. test/largest.py runs the built server at its limits, and test/readme.py runs this page's examples on it.

To check it all, run `stet prove --thorough`, and then `stet test --thorough --scripts`.
