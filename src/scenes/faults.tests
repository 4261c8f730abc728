// Requests that race each other, and requests that meet a failing disk, network or power supply.
import tasks
import server/scenarios { close, set_disk_fault, wait }
import ../helpers { clause, insert, remove, reword, sample_text }
import ../main { with_server }
import ../requests { edit_draft, propose, revise, select, show }
import ../wire { codes, field, fingerprint, hello, kinds, latest, receive, send, text_in }
import ./steps { open_meeting, propose_rivals, without_scope }

with scenarios

// ## Races

test "when rivals are accepted at the same moment, only one goes in" {
  with_server(() => {
    requests = propose_rivals()
    for i in 0..2 { _ = send("desk-{i}", hello("cat")) }

    replies =
      simulate(only: [], () => tasks.map_index(2, i => kinds(send("desk-{i}", requests[i]))))
    expect replies[0].has("ok") != replies[1].has("ok")
    expect text_in(receive("ann"), "draft")
      == if replies[0].has("ok") { without_scope } else { sample_text.replace("Scope", "Purpose") }
  })
}

test "a proposal that races with a renumbering is refused or keeps to its clause" {
  with_server(() => {
    seen = open_meeting()
    (replies, _) = simulate(
      only: [],
      () => tasks.all(
        () => send("ann", propose(seen, [remove("2")])),
        () => send("cat", edit_draft(seen, [remove("1")])),
      ),
    )
    list = latest(receive("bob"), "proposals")
    if kinds(replies).has("proposed") {
      expect list.contains(`"clauses":["1"]`)
    } else {
      expect field(latest(replies, "error"), "code") == "outdated"
      expect list.contains(`"ready":[]`)
    }
  })
}

// ## Failures

test "a change that can't be saved reaches no screen" {
  with_server(() => {
    seen = open_meeting()
    set_disk_fault(:full)
    expect codes(send("cat", edit_draft(seen, [insert("0", [clause("X")])]))) == ["try_later"]
    expect receive("ann") == []
  })
}

test "a change that may have reached the disk isn't reported as refused" {
  with_server(() => {
    seen = open_meeting()
    set_disk_fault(:error)
    expect send("cat", edit_draft(seen, [remove("1")])) == [`{"type":"unconfirmed"}`]
    expect receive("ann") == []
  })
}

test "a change whose connection breaks as it's saved reaches a screen that signs in meanwhile" {
  with_server(() => {
    seen = open_meeting()
    set_disk_fault(:slow(3s))
    expect send("cat", edit_draft(seen, [remove("1")])) == []
    close("cat")
    expect text_in(send("later", hello("cat")), "draft") == sample_text

    wait(10s)
    expect text_in(receive("later"), "draft") == without_scope
  })
}

// If the connection breaks before the reply, the change may still be on its way to a slow disk.
fn send_under_faults(member: Str, request: Str) -> List<Text> {
  replies = simulate(() => send(member, request))
  if not kinds(replies).any(kind => kind is "ok" | "proposed" | "error") { wait(10s) }
  replies
}

test "whatever fails, an acceptance happens whole or not at all, and a confirmed one is kept" {
  with_server(() => {
    request = propose_rivals()[0]
    replies = send_under_faults("cat", request)

    lines = send("later", hello("ann"))
    if text_in(lines, "draft") == sample_text {
      expect not replies.has(`{"type":"ok"}`)
      expect latest(lines, "proposals").contains(`"collides_with":[1]}],"need_rework":[]`)
      expect text_in(send("later", select([1])), "preview") == without_scope
    } else {
      expect not replies.any(line => line.contains(`"type":"error"`))
      expect text_in(lines, "draft") == without_scope
      expect latest(lines, "proposals").contains(`"ready":[],"need_rework":[{"proposal":2,`)
    }
  })
}

// All that a member who signs in can learn about the first three proposals and the draft.
fn snapshot(connection: Str) -> List<Text> {
  send(connection, hello("ann")) + [1, 2, 3].flat_map(id => {
    send(connection, show(id)) + send(connection, select([id])) + send(connection, select([]))
  })
}

type Command = edit_draft | propose | revise | withdraw | reject

// Returns who sends the command, and the request, once there are two proposals that collide.
fn prepare(command: Command) -> (Text, Text) {
  _ = propose_rivals()
  seen = fingerprint(send("desk", hello("cat")), "draft")
  match command {
    :edit_draft => ("cat", edit_draft(seen, [reword("1", "Scope", "Aim")]))
    :propose => ("ann", propose(seen, [remove("2")]))
    :revise => ("ann", revise(1, seen, [remove("2")]))
    :withdraw => ("ann", `{"type":"withdraw","proposal":1}`)
    :reject => ("cat", `{"type":"reject","proposal":1}`)
  }
}

test "whatever fails, each other command happens whole or not at all, and is kept if confirmed" {
  command = each(Command.all)
  var whole = List<Text>()
  with_server(() => {
    (member, request) = prepare(command)
    expect kinds(send(member, request)).any(kind => kind is "ok" | "proposed")
    whole = snapshot("later")
  })

  with_server(() => {
    (member, request) = prepare(command)
    before = snapshot("earlier")
    expect before != whole

    replies = kinds(send_under_faults(member, request))
    if snapshot("later") == whole {
      expect not replies.has("error")
    } else {
      expect snapshot("again") == before
      expect not replies.has("ok") and not replies.has("proposed")
    }
  })
}
