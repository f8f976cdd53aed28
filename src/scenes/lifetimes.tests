// A poll's own lifetime.
import tasks
import server/scenarios { checkpoint, udp_connect_to, wait }
import ../main {
  Party, approve, approve_all, exchange, field, new_go, new_start, open_poll, poll_log,
  pouring_poll, ready_poll, restart_with_lifetime, send, shown, signed_by, start_pour, wait_until,
  with_server,
}

with scenarios

test "a poll's own lifetime is how long its gos last, and is in every reply" {
  with_server(() => {
    poll = open_poll("heat-42")
    pour = "poll={poll} pour=heat-42 lifetime_ms=4000"
    expect send(:supervisor, "lifetime {poll} 4000")
      == "ok {pour} state=waiting furnace=silent mold=silent crane=silent"
    began = checkpoint().at
    approve_all(poll)
    wait_until(began + 3000)
    expect send(:display, "ask") == "ok {pour} state=ready for_ms=1000 furnace=go mold=go crane=go"
    wait_until(began + 4200)
    expect send(:display, "ask")
      == "ok {pour} state=waiting furnace=lapsed mold=lapsed crane=lapsed"
    for sender in Party.all {
      expect send(sender, "ask now").starts_with("malformed {pour} state=")
    }
  })
}

test "a short lifetime ends gos and challenges sooner" {
  with_server(() => {
    poll = open_poll("heat-42")
    expect send(:supervisor, "lifetime {poll} 500").starts_with("ok ")
    began = checkpoint().at
    approve_all(poll)
    wait_until(began + 200)
    expect shown("state") == "ready"
    wait_until(began + 700)
    expect shown("state") == "waiting"

    issued = checkpoint().at
    delayed = new_go(:mold, poll)
    wait_until(issued + 600)
    expect send(:mold, delayed).starts_with("stale ")
  })
}

test "a longer lifetime applies at once in mid-pour" {
  with_server(() => {
    poll = open_poll("heat-42")
    began = checkpoint().at
    approve_all(poll)
    _ = start_pour(poll)
    wait_until(began + 1000)
    expect send(:supervisor, "lifetime {poll} 5000")
      .starts_with("ok poll={poll} pour=heat-42 lifetime_ms=5000 state=pouring for_ms=2000 ")
    wait_until(began + 3000)
    expect shown("state") == "pouring"
    wait_until(began + 5200)
    expect send(:display, "ask").contains(" state=halted by=furnace why=lapsed ")
  })
}

test "a shorter lifetime applies at once too, and can halt the pour" {
  with_server(() => {
    poll = open_poll("heat-42")
    approve_all(poll)  // No display asks, since its answer would hold the lifetime off.
    command = start_pour(poll)
    wait(600ms)
    since = checkpoint()
    halted = "poll={poll} pour=heat-42 lifetime_ms=500 state=halted by=furnace why=lapsed"
    expect send(:supervisor, "lifetime {poll} 500")
      == "ok {halted} furnace=lapsed mold=lapsed crane=lapsed"
    expect poll_log(since) == ["poll 1 lifetime set to 500 ms", "poll 1 halted by furnace (lapsed)"]
    approve_all(poll)
    expect send(:supervisor, command).starts_with("stale {halted} furnace=go mold=go crane=go ")
  })
}

test "a shorter lifetime ends no approval before the answer that a display has" {
  with_server(() => {
    poll = open_poll("heat-42")
    began = checkpoint().at
    approve_all(poll)
    (state, after) = each(("ready", "waiting"), ("pouring", "halted"))
    if state == "pouring" { _ = start_pour(poll) }
    wait_until(began + 1000)
    expect shown("for_ms") == "1000"

    pour = "ok poll={poll} pour=heat-42 lifetime_ms=500"
    expect send(:supervisor, "lifetime {poll} 500").starts_with("{pour} state={state} for_ms=500 ")
    wait_until(began + 1800)
    expect send(:display, "ask").starts_with("{pour} state={state} for_ms=200 ")
    wait_until(began + 2000)
    expect shown("state") == after
  })
}

test "a display is told 2 seconds at most, though the gos last longer" {
  with_server(() => {
    poll = open_poll("heat-42")
    expect send(:supervisor, "lifetime {poll} 4000").starts_with("ok ")
    began = checkpoint().at
    approve_all(poll)
    expect send(:supervisor, new_start(poll)).contains(" state=pouring for_ms=2000 ")
    expect send(:display, "ask").contains(" state=pouring for_ms=2000 ")
    wait_until(began + 1000)
    expect send(:display, "ask").contains(" state=pouring for_ms=2000 ")
    wait_until(began + 3000)
    expect send(:display, "ask").contains(" state=pouring for_ms=1000 ")
    wait_until(began + 4200)
    expect send(:display, "ask").contains(" state=halted by=furnace why=lapsed ")
  })
}

test "a shorter lifetime waits 2 seconds at most, however long the server's is" {
  with_server(() => {
    restart_with_lifetime(60_000)
    poll = pouring_poll()
    told = checkpoint().at
    expect shown("for_ms") == "2000"
    expect send(:supervisor, "lifetime {poll} 500").starts_with("ok ")
    wait_until(told + 1500)
    expect shown("state") == "pouring"
    wait_until(told + 2300)
    expect send(:display, "ask").contains(" state=halted by=furnace why=lapsed ")
  })
}

test "a longer lifetime brings back no go or challenge that has run out" {
  with_server(() => {
    poll = ready_poll()
    delayed = new_go(:mold, poll)
    wait(2s)
    approve(:crane, poll)
    standing = "lifetime_ms=60000 state=waiting furnace=lapsed mold=lapsed crane=go"
    expect send(:supervisor, "lifetime {poll} 60000") == "ok poll={poll} pour=heat-42 {standing}"
    expect send(:mold, delayed).starts_with("stale poll={poll} pour=heat-42 {standing} ")
    approve_all(poll)
    expect shown("state") == "ready"
  })
}

test "a longer lifetime doesn't cover up a lapse that no request arrived during" {
  with_server(() => {
    poll = ready_poll()
    command = start_pour(poll)
    wait(2s)
    since = checkpoint()
    halted = "poll={poll} pour=heat-42 lifetime_ms=60000 state=halted by=furnace why=lapsed "
    expect send(:supervisor, "lifetime {poll} 60000").starts_with("ok {halted}")
    expect poll_log(since)
      == ["poll 1 halted by furnace (lapsed)", "poll 1 lifetime set to 60000 ms"]
    approve_all(poll)
    expect send(:supervisor, command).starts_with("stale {halted}")
  })
}

test "a lifetime is set once, and only for its own poll" {
  with_server(() => {
    first = open_poll("heat-42")
    since = checkpoint()
    pour = "poll={first} pour=heat-42 lifetime_ms=4000 "
    for _ in 0..2 {
      expect send(:supervisor, "lifetime {first} 4000").starts_with("ok {pour}")
    }

    expect send(:supervisor, "lifetime {first} 8000").starts_with("already_set {pour}")
    reply = send(:supervisor, "open {first} heat-43")
    second = field(reply, "poll")
    blank = "poll={second} pour=heat-43 state=waiting furnace=silent mold=silent crane=silent"
    expect reply == "ok {blank}"
    expect send(:supervisor, "lifetime {first} 4000") == "wrong_poll {blank}"
    began = checkpoint().at
    approve_all(second)
    wait_until(began + 1000)
    expect shown("for_ms") == "1000"

    own = "ok poll={second} pour=heat-43 lifetime_ms=8000 "
    expect send(:supervisor, "lifetime {second} 8000").starts_with(own)
    expect send(:supervisor, "open {first} heat-43").starts_with(own)  // It's a late copy.
    expect poll_log(since) == [
      "poll 1 lifetime set to 4000 ms",
      "poll 2 opened for heat-43",
      "poll 2 lifetime set to 8000 ms",
    ]
  })
}

test "of two lifetimes that race while the stations vote, just one is set" {
  with_server(() => {
    poll = open_poll("heat-42")
    udp_connect_to("detour", 8090)
    since = checkpoint()
    simulate(only: [], () => {
      (first, second, _) = tasks.all(
        () => exchange(
          "detour",
          signed_by(:supervisor, "supervisor t0 lifetime {poll} 4000"),
          timeout: 1s,
        ),
        () => send(:supervisor, "lifetime {poll} 8000"),
        () => approve_all(poll),
      )
      winner = shown("lifetime_ms")
      expect field(first, "lifetime_ms") == winner and field(second, "lifetime_ms") == winner
      expect first.starts_with("server t0 ok ") == (winner == "4000")
      expect second.starts_with("ok ") == (winner == "8000")
    })

    expect poll_log(since) == ["poll 1 lifetime set to {shown("lifetime_ms")} ms"]
  })
}

test "a lifetime has to be digits alone, from 500 to 60000" {
  with_server(() => {
    poll = open_poll("heat-42")
    blank = "state=waiting furnace=silent mold=silent crane=silent"
    for rest in [" 499", " 60001", " 4s", " +4000", "", " 4000 ms"] {
      expect send(:supervisor, "lifetime {poll}{rest}")
        == "malformed poll={poll} pour=heat-42 {blank}"
    }

    expect send(:supervisor, "lifetime {poll} 60000")
      == "ok poll={poll} pour=heat-42 lifetime_ms=60000 {blank}"
  })
}

test "the server's own lifetime can be set too, and an ended poll's can't" {
  with_server(() => {
    poll = open_poll("heat-42")
    pour = "poll={poll} pour=heat-42 lifetime_ms=2000"
    expect send(:supervisor, "lifetime {poll} 2000").starts_with("ok {pour} ")
    expect send(:supervisor, "lifetime {poll} 4000").starts_with("already_set {pour} ")
    expect send(:supervisor, "cancel {poll}") == "ok {pour} state=canceled"
    expect send(:supervisor, "lifetime {poll} {each(2000, 4000)}") == "ended {pour} state=canceled"
  })
}
