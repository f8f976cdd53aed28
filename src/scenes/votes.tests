// Gos and holds, and how long ready lasts.
import tasks
import unix
import server/scenarios { checkpoint, move_clock, udp_connect_to, wait }
import ../main {
  Party, approve, approve_all, count_varying_bits, exchange, field, new_go, open_poll, ready_poll,
  restart_with_lifetime, send, shown, signed_by, stations, wait_until, with_server,
}

with scenarios

const default_lifetime_ms = 2000

test "ready takes a go from every station" {
  with_server(() => {
    poll = open_poll("heat-42")
    last = each(stations)
    for station in stations {
      if station != last { approve(station, poll) }
    }

    expect shown("state") == "waiting" and shown(last.name) == "silent"
    approve(last, poll)
    reply = send(:display, "ask")
    left = field(reply, "for_ms")
    expect reply
      == "ok poll={poll} pour=heat-42 state=ready for_ms={left} furnace=go mold=go crane=go"
  })
}

test "a station that falls silent takes ready away, however often its last go is repeated" {
  with_server(() => {
    poll = ready_poll()
    last_go = new_go(:crane, poll)
    expect send(:crane, last_go).starts_with("ok ")
    move_clock(-1h)  // The date plays no part.
    for _ in 0..4 {
      wait(500ms)
      approve(:furnace, poll)
      approve(:mold, poll)
      expect send(:crane, last_go).starts_with("stale ")
    }

    expect send(:display, "ask").ends_with("state=waiting furnace=go mold=go crane=lapsed")
    approve(:crane, poll)
    expect shown("state") == "ready"
  })
}

test "a display is told just what's left of the oldest approval, up to 2 seconds" {
  with_server(() => {
    lifetime_ms = each(500, 1777, default_lifetime_ms, 60_000)
    if lifetime_ms != default_lifetime_ms { restart_with_lifetime(lifetime_ms) }
    poll = open_poll("heat-42")
    oldest = each(stations)
    challenged_at = checkpoint().at
    approve(oldest, poll)
    for station in stations {
      if station != oldest { approve(station, poll) }
    }

    asked_at = checkpoint().at
    expect shown("for_ms") == "{min(lifetime_ms - (asked_at - challenged_at), 2000)}"
    if lifetime_ms > 2000 {
      wait_until(challenged_at + lifetime_ms - 1999)
      expect shown("for_ms") == "1999"
    }
  })
}

test "a go that's delayed for its whole lifetime is refused" {
  with_server(() => {
    delayed = new_go(:mold, open_poll("heat-42"))
    wait(2s)
    expect send(:mold, delayed).starts_with("stale ")
    expect shown("mold") == "silent"
  })
}

test "approvals and challenges run out while the server's machine is asleep"
    with Process = unix.FakeProcess.new() {
  with_server(() => {
    poll = ready_poll()
    delayed = new_go(:mold, poll)
    Process.time_asleep += each(2s, 1h)
    expect send(:display, "ask").ends_with("state=waiting furnace=lapsed mold=lapsed crane=lapsed")
    expect send(:mold, delayed).starts_with("stale ")
    approve_all(poll)
    expect shown("state") == "ready"
  })
}

test "challenges never repeat, and vary in all of their 128 bits" {
  with_server(() => {
    _ = open_poll("heat-42")
    challenges = List.filled_by(48, index => field(send(stations[index % 3], "hold"), "challenge"))
    expect Set.of(challenges).size == 48
    expect count_varying_bits(challenges) == 128
  })
}

test "a go that a hold overtook doesn't count" {
  with_server(() => {
    poll = ready_poll()
    overtaken = new_go(:mold, poll)
    reply = send(:mold, "hold")
    expect field(reply, "state") == "waiting"
    expect send(:mold, overtaken).starts_with("stale ")
    expect shown("mold") == "hold"
    expect field(send(:mold, "go {poll} {field(reply, "challenge")}"), "state") == "ready"
  })
}

test "a go that a newer go overtook doesn't count, or shorten the approval" {
  with_server(() => {
    poll = open_poll("heat-42")
    overtaken = new_go(:mold, poll)
    wait(1s)
    approve(:mold, poll)
    expect send(:mold, overtaken).starts_with("stale ")
    wait(1s)
    expect shown("mold") == "go"
  })
}

test "a hold wins a race with the go before it, while the others vote" {
  with_server(() => {
    poll = open_poll("heat-42")
    udp_connect_to("detour", 8090)
    go = new_go(:crane, poll)
    hold = each("hold", "hold gas-leak")
    simulate(only: [], () => {
      _ = tasks.all(
        () => exchange("detour", signed_by(:crane, "crane t0 {go}")),
        () => send(:crane, hold),
        () => approve(:furnace, poll),
        () => approve(:mold, poll),
      )
    })

    expect send(:display, "ask").ends_with("state=waiting furnace=go mold=go crane=hold")
  })
}

test "a challenge is for one station, and only stations vote" {
  with_server(() => {
    go = new_go(:crane, open_poll("heat-42"))
    expect send(:mold, go).starts_with("stale ")
    for sender in [Party.supervisor, :display] {
      expect send(sender, go).starts_with("forbidden ")
      expect send(sender, "hold").starts_with("forbidden ")
      expect send(sender, "abort {shown("poll")}").starts_with("forbidden ")
    }
  })
}
