// An `open` or a `finish` that comes too soon, and its copies.
import tasks
import server/scenarios { udp_connect_to }
import ../main {
  Party, approve_all, exchange, new_start, open_poll, pouring_poll, ready_poll, send, shown,
  signature, signed_by, start_pour, with_server,
}

with scenarios

test "no poll can replace one that's pouring or halted" {
  with_server(() => {
    before = open_poll("heat-41")
    poll = pouring_poll()
    pouring = "poll={poll} pour=heat-42 state=pouring "
    expect send(:supervisor, "open {poll} heat-43").starts_with("busy {pouring}")
    expect send(:supervisor, "open {before} heat-42").starts_with("ok {pouring}")
    expect send(:supervisor, "open {before} heat-43").starts_with("wrong_poll {pouring}")

    halted = "poll={poll} pour=heat-42 state=halted by=furnace why=hold "
    expect send(:furnace, "abort {before}").starts_with("wrong_poll {halted}")
    expect send(:supervisor, "open {poll} heat-43").starts_with("busy {halted}")
    expect send(:supervisor, "cancel {poll}") == "ok poll={poll} pour=heat-42 state=canceled"
    expect send(:supervisor, "open {poll} heat-43", tag: "t2").starts_with("ok ")
  })
}

test "a copy of a refused finish or open is refused again, and a new one is judged afresh" {
  with_server(() => {
    poll = open_poll("heat-42")
    pour = "poll={poll} pour=heat-42"
    expect send(:supervisor, "finish {poll}").starts_with("not_started ")
    approve_all(poll)
    _ = start_pour(poll)
    expect send(:supervisor, "open {poll} heat-43").starts_with("busy ")

    expect send(:supervisor, "finish {poll}").starts_with("not_started {pour} state=pouring ")
    line = "supervisor t1 finish {poll}"
    in_capitals = "{line} {signature(Party.supervisor.key(), line).upper_ascii()}\n"
    expect exchange("supervisor", in_capitals)
      .starts_with("server t1 not_started {pour} state=pouring ")
    expect send(:supervisor, "finish {poll}", tag: "t2") == "ok {pour} state=finished halts=0"

    expect send(:supervisor, "open {poll} heat-43") == "busy {pour} state=finished halts=0"
    reply = send(:supervisor, "open {poll} heat-43", tag: "t2")
    expect reply.starts_with("ok ") and reply.contains(" pour=heat-43 state=waiting ")
  })
}

test "a refusal is only of that command, and lasts as long as its poll" {
  with_server(() => {
    first = pouring_poll()
    expect send(:supervisor, "open {first} heat-43").starts_with("busy ")
    _ = send(:crane, "abort {first}")
    expect send(:supervisor, "open {first} heat-43")
      == "busy poll={first} pour=heat-42 state=aborted by=crane"

    second = open_poll("heat-44")
    expect send(:supervisor, "open {first} heat-43").starts_with("wrong_poll poll={second} ")
  })
}

test "a refused finish doesn't end the next poll, and its tag is free again there" {
  with_server(() => {
    first = open_poll("heat-42")
    expect send(:supervisor, "finish {first}", tag: "t1").starts_with("not_started ")
    second = open_poll("heat-43")
    approve_all(second)
    expect send(:supervisor, new_start(second)).contains(" state=pouring ")
    pour = "poll={second} pour=heat-43"
    expect send(:supervisor, "finish {first}", tag: "t1")
      .starts_with("wrong_poll {pour} state=pouring ")
    expect send(:supervisor, "finish {second}", tag: "t1") == "ok {pour} state=finished halts=0"
  })
}

test "a finish that races with its copy and the start gets one outcome" {
  with_server(() => {
    poll = ready_poll()
    udp_connect_to("detour", 8090)
    udp_connect_to("echo", 8090)
    command = new_start(poll)
    finish = signed_by(:supervisor, "supervisor t0 finish {poll}")
    simulate(only: [], () => {
      (first, _, second) = tasks.all(
        () => exchange("detour", finish, timeout: 1s),
        () => send(:supervisor, command),
        () => exchange("echo", finish, timeout: 1s),
      )
      outcome: Text = if shown("state") == "finished" { "ok" } else { "not_started" }
      expect first.starts_with("server t0 {outcome} ")
        and second.starts_with("server t0 {outcome} ")
    })
  })
}
