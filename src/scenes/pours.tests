// Starting, halting, finishing and canceling a pour.
import tasks
import unix
import server/scenarios { checkpoint, kill, start, udp_connect_to, wait }
import ../main {
  approve, approve_all, exchange, field, new_go, new_start, open_poll, poll_log, pouring_poll,
  ready_poll, send, shown, signed_by, start_pour, stations, wait_until, with_server,
}

with scenarios

test "any reply to the supervisor has a challenge while the poll is ready, and only then" {
  with_server(() => {
    poll = open_poll("heat-42")
    expect not send(:supervisor, "ask").contains("challenge=")
    approve_all(poll)
    for command in ["ask", "hold", "ask now", "cancel 1-0"] {
      expect field(send(:supervisor, command), "challenge").size == 32
    }

    expect not send(:display, "ask").contains("challenge=")
    wait(2s)
    expect not send(:supervisor, "ask").contains("challenge=")
  })
}

test "the supervisor starts a pour, and a copy of the start changes nothing" {
  with_server(() => {
    poll = ready_poll()
    command = new_start(poll)
    since = checkpoint()
    for start in [command, command, "start {poll} c0de"] {
      reply = send(:supervisor, start)
      left = field(reply, "for_ms")
      expect reply
        == "ok poll={poll} pour=heat-42 state=pouring for_ms={left} furnace=go mold=go crane=go"
    }

    for _ in 0..10 { approve_all(poll) }

    expect shown("state") == "pouring"
    expect poll_log(since) == ["poll 1 started"]
  })
}

test "a hold halts a pour until a start that was sent after all approve again" {
  with_server(() => {
    poll = ready_poll()
    since = checkpoint()
    first_start = start_pour(poll)
    halted = "poll={poll} pour=heat-42 state=halted by=crane why=hold furnace=go"
    expect send(:crane, "hold gas-leak")
      .starts_with("malformed {halted} mold=go crane=hold challenge=")
    expect send(:supervisor, first_start) == "not_ready {halted} mold=go crane=hold"
    expect send(:mold, "hold").starts_with("ok {halted} mold=hold crane=hold ")
    approve_all(poll)
    expect send(:display, "ask") == "ok {halted} mold=go crane=go"

    reply = send(:supervisor, first_start)
    challenge = field(reply, "challenge")
    expect reply == "stale {halted} mold=go crane=go challenge={challenge}"
    expect send(:supervisor, "start {poll} {challenge}")
      .starts_with("ok poll={poll} pour=heat-42 state=pouring ")
    expect send(:supervisor, "finish {poll}")
      == "ok poll={poll} pour=heat-42 state=finished halts=1"
    expect poll_log(since)
      == ["poll 1 started", "poll 1 halted by crane (hold)", "poll 1 started", "poll 1 finished"]
  })
}

test "a lapse halts a pour, even if the next request is the go that ends it" {
  with_server(() => {
    poll = ready_poll()
    mold_began = checkpoint().at
    approve(:mold, poll)
    _ = start_pour(poll)
    approve(:furnace, poll)
    approve(:crane, poll)
    since = checkpoint()
    wait_until(mold_began + 1500)
    delayed = new_go(:mold, poll)
    approve(:furnace, poll)
    approve(:crane, poll)
    wait_until(mold_began + 2300)
    expect send(:mold, delayed).starts_with(
      "ok poll={poll} pour=heat-42 state=halted by=mold why=lapsed furnace=go mold=go crane=go "
    )
    expect poll_log(since) == ["poll 1 halted by mold (lapsed)"]
  })
}

test "a start's challenge is stale after a break, or after a lifetime without one" {
  with_server(() => {
    poll = ready_poll()
    before_break = new_start(poll)
    _ = send(:furnace, "hold")
    approve(:furnace, poll)
    stale = "stale poll={poll} pour=heat-42 state=ready "
    reply = send(:supervisor, before_break)
    expect reply.starts_with(stale)

    given_at = checkpoint().at
    while checkpoint().at < given_at + 2000 { approve_all(poll) }

    later = send(:supervisor, "start {poll} {field(reply, "challenge")}")
    expect later.starts_with(stale)
    expect send(:supervisor, "start {poll} {field(later, "challenge")}").starts_with("ok ")
  })
}

test "a start's challenge is stale after 2 seconds, however long the lifetime" {
  with_server(() => {
    poll = open_poll("heat-42")
    expect send(:supervisor, "lifetime {poll} 60000").starts_with("ok ")
    approve_all(poll)
    given_at = checkpoint().at
    delayed = new_start(poll)
    wait_until(given_at + 2200)
    reply = send(:supervisor, delayed)
    pour = "poll={poll} pour=heat-42 lifetime_ms=60000"
    expect reply.starts_with("stale {pour} state=ready for_ms=2000 ")
    challenge = field(reply, "challenge")
    expect not delayed.contains(challenge)
    wait_until(given_at + 3700)
    expect send(:supervisor, "start {poll} {challenge}").starts_with("ok {pour} state=pouring ")
  })
}

test "whatever counts as a hold halts a pour at once" {
  with_server(() => {
    poll = pouring_poll()
    station = each(stations)
    command = each(
      "hold",
      "abort",
      "abort 1-0",
      "start P c0de",
      "finish P",
      "cancel P",
      "finish 1-0",
      "lifetime P 4000",
      "lifetime P 499",
    )
    expect send(station, command.replace("P", poll))
      .contains(" state=halted by={station.name} why=hold ")
  })
}

test "a pour halts while the server's machine is asleep" with Process = unix.FakeProcess.new() {
  with_server(() => {
    poll = ready_poll()
    command = start_pour(poll)
    Process.time_asleep += each(2s, 1h)
    since = checkpoint()
    expect send(:display, "ask")
      .ends_with("state=halted by=furnace why=lapsed furnace=lapsed mold=lapsed crane=lapsed")
    expect poll_log(since) == ["poll 1 halted by furnace (lapsed)"]
    approve_all(poll)
    expect send(:supervisor, command).starts_with("stale poll={poll} pour=heat-42 state=halted ")
  })
}

test "a hold wins a race with a start and its copy, though the station approves again at once" {
  with_server(() => {
    poll = ready_poll()
    udp_connect_to("detour", 8090)
    command = new_start(poll)
    simulate(only: [], () => {
      _ = tasks.all(
        () => exchange("detour", signed_by(:supervisor, "supervisor t0 {command}")),
        () => send(:supervisor, command),
        () => send(:crane, "go {poll} {field(send(:crane, "hold"), "challenge")}"),
      )
    })

    expect send(:supervisor, command).starts_with("stale ")
  })
}

test "a finished poll stays finished until the next one is opened" {
  with_server(() => {
    poll = ready_poll()
    command = start_pour(poll)
    go = new_go(:crane, poll)
    since = checkpoint()
    finished = "poll={poll} pour=heat-42 state=finished halts=0"
    for _ in 0..2 { expect send(:supervisor, "finish {poll}") == "ok {finished}" }

    expect send(:crane, go) == "ended {finished}"
    expect send(:supervisor, command) == "ended {finished}"
    expect send(:supervisor, "cancel {poll}") == "ended {finished}"
    expect send(:mold, "hold") == "ok {finished}"
    reply = send(:supervisor, "open {poll} heat-43")
    expect reply
      == "ok poll={field(reply, "poll")} pour=heat-43 state=waiting furnace=silent mold=silent crane=silent"
    expect poll_log(since) == ["poll 1 finished", "poll 2 opened for heat-43"]
  })
}

test "a halted pour can be finished, and then aborted" {
  with_server(() => {
    poll = pouring_poll()
    pour = "poll={poll} pour=heat-42"
    expect send(:display, "cancel {poll}").starts_with("forbidden {pour} state=pouring ")
    expect send(:crane, "cancel {poll}")
      .starts_with("forbidden {pour} state=halted by=crane why=hold furnace=go mold=go crane=hold ")
    expect send(:supervisor, "finish {poll}") == "ok {pour} state=finished halts=1"

    since = checkpoint()
    expect send(:crane, "abort {poll}") == "ok {pour} state=aborted by=crane"
    expect send(:supervisor, "finish {poll}") == "ended {pour} state=aborted by=crane"
    expect poll_log(since) == ["poll 1 aborted by crane"]
  })
}

test "each poll counts its own halts, and a lapse that only the finish notices is one" {
  with_server(() => {
    for number in 1..=2 {
      poll = pouring_poll()
      for station in stations { _ = send(station, "hold") }

      approve_all(poll)
      _ = start_pour(poll)
      since = checkpoint()
      wait(2s)
      expect send(:supervisor, "finish {poll}")
        == "ok poll={poll} pour=heat-42 state=finished halts=2"
      expect poll_log(since)
        == ["poll {number} halted by furnace (lapsed)", "poll {number} finished"]
    }
  })
}

test "a pour from before a restart can't be started, finished or canceled" {
  with_server(() => {
    poll = ready_poll()
    old_start = start_pour(poll)
    kill()
    start([])
    for command in [old_start, "finish {poll}", "cancel {poll}"] {
      expect send(:supervisor, command) == "wrong_poll poll={shown("poll")} state=no_poll"
    }
  })
}

test "the supervisor cancels a poll, which only an abort can then change" {
  with_server(() => {
    poll = ready_poll()
    go = new_go(:crane, poll)
    late_start = new_start(poll)
    since = checkpoint()
    expect send(:supervisor, "finish {poll}")
      .starts_with("not_started poll={poll} pour=heat-42 state=ready ")
    canceled = "poll={poll} pour=heat-42 state=canceled"
    for _ in 0..2 { expect send(:supervisor, "cancel {poll}") == "ok {canceled}" }

    expect send(:crane, go) == "ended {canceled}"
    expect send(:supervisor, "finish {poll}", tag: "t2") == "ended {canceled}"
    expect send(:supervisor, "finish {poll}") == "not_started {canceled}"
    expect send(:supervisor, late_start) == "ended {canceled}"
    expect send(:crane, "hold") == "ok {canceled}"

    aborted = "poll={poll} pour=heat-42 state=aborted by=mold"
    expect send(:mold, "abort {poll}") == "ok {aborted}"
    expect send(:supervisor, "cancel {poll}") == "ended {aborted}"
    expect poll_log(since) == ["poll 1 canceled", "poll 1 aborted by mold"]
  })
}
