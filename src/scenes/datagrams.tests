// Datagrams that are oddly written, too long, padded or unreadable.
import sim
import server/scenarios
import ../main {
  Party, approve, exchange, field, new_go, open_poll, pouring_poll, ready_poll, send, shown,
  signed_by, with_server,
}

with scenarios

// The crane's stops that have a valid tag, but are in Latin-1 or too long.
fn unreadable_stops(poll: Str) -> List<List<u8>> {
  [
    concat(["crane t1 hold fuit", [0xe9]]),
    concat(["crane t1 abort {poll} ", "x".repeat(500)]),
    concat(["crane t1 abort {poll} ", "x".repeat(60_000)]),
  ]
}

fn untagged_stops() -> List<List<u8>> {
  [concat(["crane ", "t".repeat(65), " hold"]), copy "crane".bytes]
}

type UdpSize = Int where 513 <= it <= 65_507

// A way to make a request unreadable.
type Flaw =
  | too_long(size: UdpSize, filler: u8)
  | not_utf8(reason: List<u8>)
  | long_tag
  | unprintable_tag(tail: List<u8>)
  | name_alone

fn Flaw.keeps_tag(self) -> Bool { self is :too_long(_, _) | :not_utf8(_) }

fn Flaw.line(self, sender: Party, command: Str) -> List<u8> {
  whole = "{sender.name} t1 {command}"
  match self {
    :too_long(size, filler) =>
      concat([whole, " ", List.filled(size - signed_by(sender, "{whole} ").size, filler)])
    :not_utf8(reason) => concat([whole, [0xff], reason])
    :long_tag => concat([sender.name, " ", "t".repeat(65), " ", command])
    :unprintable_tag(tail) => concat([sender.name, " t", [0x7f], tail, " ", command])
    :name_alone => copy sender.name.bytes
  }
}

// Returns the crane's request with blanks after its signature, which anyone could have added.
fn padded(command: Str) -> Text {
  signed_by(:crane, "crane t1 {command}").utf8_lossy().pad_end(each(513, 65_507), each(' ', '\n'))
}

test "a request can have 512 bytes, and no more" {
  with_server(() => {
    line = "display t1 ask"
    longest = line + " ".repeat(512 - signed_by(:display, line).size)
    expect exchange("display", signed_by(:display, longest)).starts_with("server t1 ok ")
    expect exchange("display", signed_by(:display, "{longest} "))
      .starts_with("server t1 malformed ")
  })
}

test "any blanks can part a request's words, and it needs no newline" {
  with_server(() => {
    poll = open_poll("heat-42")
    approve(:furnace, poll)
    approve(:mold, poll)
    go = new_go(:crane, poll).replace("go ", "go  ")
    ready = "server t1 ok poll={poll} pour=heat-42 state=ready "
    expect exchange("crane", signed_by(:crane, "crane  t1\t{go}").replace("\n", "\r\n"))
      .starts_with(ready)
    expect exchange("display", signed_by(:display, "display t1 ask").trim_end()).starts_with(ready)
  })
}

test "a command that can't be read is reported" {
  with_server(() => {
    for command in [
      "", "pour", "ASK", "ask twice", "open", "open 1-0", "open 1 heat", "open 1-0 é", "go 1-0",
      "hold on", "abort", "cancel", "cancel 1", "cancel 1-0 now", "finish", "finish 1-0 now",
      "start 1-0", "start 1 c0de",
    ] {
      expect send(:display, command).starts_with("malformed ")
    }
  })
}

test "a station's command that can't be read is its hold, and doesn't end the poll" {
  with_server(() => {
    poll = ready_poll()
    command =
      each("abort", "abort P ladle-leak", "abort 7", "hold gas-leak", "HOLD", "go P", "ask now", "")
    reply = send(:crane, command.replace("P", poll))
    standing = "poll={poll} pour=heat-42 state=waiting furnace=go mold=go crane=hold"
    challenge = field(reply, "challenge")
    expect reply == "malformed {standing} challenge={challenge}"
    expect send(:display, "ask") == "ok {standing}"
    expect field(send(:crane, "go {poll} {challenge}"), "state") == "ready"
  })
}

test "a request that ends at its tag is a hold too" {
  with_server(() => {
    _ = ready_poll()
    expect exchange("crane", signed_by(:crane, "crane t1")).starts_with("server t1 malformed ")
    expect send(:display, "ask").ends_with("state=waiting furnace=go mold=go crane=hold")
  })
}

test "a command that can't be read withdraws its station's challenges" {
  with_server(() => {
    poll = ready_poll()
    before = field(send(:mold, "ask"), "challenge")
    reply = send(:mold, "hold gas-leak")
    after = field(reply, "challenge")
    expect reply.starts_with("malformed ") and after != before
    expect send(:mold, "go {poll} {before}")
      .starts_with("stale poll={poll} pour=heat-42 state=waiting furnace=go mold=hold crane=go ")
    expect send(:mold, "go {poll} {after}").starts_with("ok poll={poll} pour=heat-42 state=ready ")
  })
}

test "a command that can't be read leaves an aborted poll as it is" {
  with_server(() => {
    poll = ready_poll()
    _ = send(:mold, "abort {poll}")
    expect send(:crane, "abort") == "malformed poll={poll} pour=heat-42 state=aborted by=mold"
  })
}

test "neither another party's mistake nor its own forbidden open puts a station on hold" {
  with_server(() => {
    poll = ready_poll()
    ready = "poll={poll} pour=heat-42 state=ready "
    expect send(:supervisor, "abort").starts_with("malformed {ready}")
    expect send(:display, "HOLD").starts_with("malformed {ready}")
    expect exchange("crane", signed_by(:mold, "crane t1 abort")) == ""
    expect send(:display, "ask").starts_with("ok {ready}")

    reply = send(:furnace, "open {poll} heat-43")
    expect reply.starts_with("forbidden {ready}") and field(reply, "furnace") == "go"
  })
}

test "a station's datagram that's too long or isn't UTF-8 is malformed, and halts the pour" {
  with_server(() => {
    poll = pouring_poll()
    expect exchange("crane", signed_by(:crane, unreadable_stops(poll)[each(0..3)]))
      .starts_with("server t1 malformed poll={poll} pour=heat-42 state=halted by=crane why=hold ")
  })
}

test "a station's datagram with no valid tag gets no reply, and halts the pour" {
  with_server(() => {
    _ = pouring_poll()
    expect exchange("crane", signed_by(:crane, untagged_stops()[each(0..2)])) == ""
    expect send(:display, "ask").contains(" state=halted by=crane why=hold ")
  })
}

test "nobody else's unreadable datagram halts the pour" {
  with_server(() => {
    poll = pouring_poll()
    for line in unreadable_stops(poll) + untagged_stops() {
      expect exchange("crane", signed_by(:mold, line)) == ""
    }

    expect exchange("crane", exchange("crane", signed_by(:crane, "crane t1 ask"))) == ""
    expect send(:supervisor, "finish {poll} {"x".repeat(500)}").starts_with("malformed ")
    reply = send(:display, "ask")
    expect field(reply, "state") == "pouring" and reply.ends_with(" furnace=go mold=go crane=go")
  })
}

test "an unreadable datagram is a hold just when a station signed it, and does nothing else" (
  sender: Party,
  forger: Party?,
  flaw: Flaw,
) {
  with_server(() => {
    poll = pouring_poll()
    command = sim.one_of(["ask", "hold", "abort P", "go P c0de", "finish P", "cancel P"])
    signer = forger else sender
    reply = exchange(sender.name, signed_by(signer, flaw.line(sender, command.replace("P", poll))))
    state: Text = if signer == sender and sender.is_station {
      " state=halted by={sender.name} why=hold "
    } else {
      " state=pouring "
    }

    if signer == sender and flaw.keeps_tag() {
      expect reply.starts_with("server t1 malformed poll={poll} pour=heat-42{state}")
    } else {
      expect reply == ""
    }

    expect send(:display, "ask").contains(state)
  })
}

test "padding a station's request can't turn it into a hold" {
  with_server(() => {
    poll = pouring_poll()
    longest_ask = "ask".pad_end(512 - signed_by(:crane, "crane t1 ").size)
    command = each("ask", longest_ask, new_go(:crane, poll), "open {poll} heat-43")
    expect exchange("crane", padded(command)) == ""
    expect shown("state") == "pouring"
  })
}

test "a station's request that fills 512 bytes with no newline is a hold once it has one" {
  with_server(() => {
    pour = "poll={pouring_poll()} pour=heat-42"
    too_long = signed_by(:crane, "crane t1 ask".pad_end(513 - signed_by(:crane, "").size))
    expect too_long.size == 513 and too_long.trim_end().size == 512
    expect exchange("crane", too_long.trim_end()).starts_with("server t1 ok {pour} state=pouring ")
    expect exchange("crane", too_long)
      .starts_with("server t1 malformed {pour} state=halted by=crane why=hold ")
  })
}

test "a padded stop is still a hold, and doesn't end the poll" {
  with_server(() => {
    poll = pouring_poll()
    expect exchange(
      "crane",
      padded(each("hold", "abort P", "abort", "finish P").replace("P", poll)),
    ).starts_with("server t1 malformed poll={poll} pour=heat-42 state=halted by=crane why=hold ")
  })
}

test "a datagram that isn't a request gets no reply" {
  with_server(() => {
    for line in ["display", "ladle t1 ask", "server t1 ok", "display {"t".repeat(65)} ask"] {
      expect exchange("display", signed_by(:display, line)) == ""
    }

    expect exchange("display", [0xff, 0]) == ""
    expect send(:display, "ask").starts_with("ok ")
  })
}
