// Aborts, both in time and late.
import server/scenarios { checkpoint, kill, start, wait }
import ../main {
  Party, approve, approve_all, new_go, new_start, open_poll, poll_log, pouring_poll, ready_poll,
  send, shown, start_pour, stations, with_server,
}

with scenarios

// Which poll an abort names.
type Aim = current | replaced | older | other_run

type PollStep = open | pour | finish | cancel | abort(Party, Aim)

test "an abort from any station ends the poll, whatever arrives afterward" {
  with_server(() => {
    aborter = each(stations)
    before = shown("poll")
    poll = ready_poll()
    gos = stations.map(station => new_go(station, poll))
    since = checkpoint()
    aborted = "poll={poll} pour=heat-42 state=aborted by={aborter.name}"
    expect send(aborter, "abort {poll}") == "ok {aborted}"
    for index, station in stations {
      expect send(station, gos[index]) == "ended {aborted}"
      expect send(station, "hold") == "ok {aborted}"
      expect send(station, "abort {poll}") == "ok {aborted}"
    }

    expect send(:supervisor, "open {before} heat-42") == "ok {aborted}"
    wait(1h)
    expect send(:display, "ask") == "ok {aborted}"
    expect since.log_lines().count(line => line.contains("poll 1 aborted by {aborter.name}")) == 1
    _ = ready_poll()
  })
}

test "an abort ends a pour at once, and no start brings it back" {
  with_server(() => {
    poll = ready_poll()
    command = start_pour(poll)
    since = checkpoint()
    aborted = "poll={poll} pour=heat-42 state=aborted by=mold"
    expect send(:mold, "abort {poll}") == "ok {aborted}"
    expect send(:supervisor, command) == "ended {aborted}"
    expect poll_log(since) == ["poll 1 aborted by mold"]
    _ = ready_poll()
  })
}

test "a restart doesn't bring back an aborted poll or its approvals" {
  with_server(() => {
    poll = ready_poll()
    gos = stations.map(station => new_go(station, poll))
    _ = send(:crane, "abort {poll}")
    kill()
    start([])
    expect open_poll("heat-42") != poll
    for index, station in stations { expect send(station, gos[index]).starts_with("wrong_poll ") }

    expect send(:display, "ask").ends_with("state=waiting furnace=silent mold=silent crane=silent")
  })
}

test "an abort for an earlier poll is only a hold in this one" {
  with_server(() => {
    first = open_poll("heat-41")
    second = ready_poll()
    expect send(:mold, "abort {first}").starts_with("wrong_poll poll={second} ")
    expect shown("state") == "waiting" and shown("mold") == "hold"
    approve(:mold, second)
    expect shown("state") == "ready"
  })
}

test "the first abort of the poll that was just replaced is logged" {
  with_server(() => {
    poll = pouring_poll()
    expect send(:supervisor, "finish {poll}").starts_with("ok ")
    next = open_poll("heat-43")
    since = checkpoint()
    waiting = "wrong_poll poll={next} pour=heat-43 state=waiting furnace=silent mold=hold"
    for _ in 0..2 {
      expect send(:mold, "abort {poll}").starts_with("{waiting} crane=silent ")
    }

    expect send(:crane, "abort {poll}").starts_with("{waiting} crane=hold ")
    expect poll_log(since) == ["poll 1 aborted late by mold"]
  })
}

test "a late abort is logged before the halt that it causes" {
  with_server(() => {
    first = open_poll("heat-42")
    expect send(:supervisor, "cancel {first}").starts_with("ok ")
    second = open_poll("heat-43")
    approve_all(second)
    expect send(:supervisor, new_start(second)).contains(" state=pouring ")
    since = checkpoint()
    expect send(:mold, "abort {first}")
      .starts_with("wrong_poll poll={second} pour=heat-43 state=halted by=mold why=hold ")
    expect poll_log(since) == ["poll 1 aborted late by mold", "poll 2 halted by mold (hold)"]
  })
}

test "a late abort that can't be read isn't logged, and the next one is" {
  with_server(() => {
    first = open_poll("heat-42")
    waiting = "poll={open_poll("heat-43")} pour=heat-43 state=waiting furnace=silent mold=hold"
    since = checkpoint()
    expect send(:mold, "abort {first} runout").starts_with("malformed {waiting} crane=silent ")
    expect poll_log(since).is_empty()
    expect send(:crane, "abort {first}").starts_with("wrong_poll {waiting} crane=hold ")
    expect poll_log(since) == ["poll 1 aborted late by crane"]
  })
}

test "no abort is logged as late if the replaced poll was already aborted, or there was none" {
  with_server(() => {
    no_poll = shown("poll")
    first = open_poll("heat-41")
    since = checkpoint()
    expect send(:crane, "abort {no_poll}").starts_with("wrong_poll ")
    expect send(:mold, "abort {first}").starts_with("ok ")
    _ = open_poll("heat-42")
    for station in stations {
      expect send(station, "abort {first}").starts_with("wrong_poll ")
    }

    expect poll_log(since) == ["poll 1 aborted by mold", "poll 2 opened for heat-42"]
  })
}

test "the log has one line for each poll's first abort, while it's current or was just replaced" (
  steps: [PollStep; 12],
) {
  with_server(() => {
    since = checkpoint()
    run = copy shown("poll").cut('-').0
    _ = open_poll("heat-42")
    var number = 1, aborted = Set<Int>(), expected = List<Text>()
    for index, step in steps {
      poll = "{run}-{number}"
      match step {
        :open => {
          reply = send(:supervisor, "open {poll} heat-42", tag: "t{index}")
          if reply.starts_with("ok ") { number += 1 }
        }
        :pour => if shown("state") == "waiting" {
          approve_all(poll)
          _ = start_pour(poll)
        }
        :finish => _ = send(:supervisor, "finish {poll}", tag: "t{index}")
        :cancel => _ = send(:supervisor, "cancel {poll}")
        :abort(sender, aim) => {
          (named_run, named) = match aim {
            :current => (run[..], number)
            :replaced => (run[..], number - 1)
            :older => (run[..], number - 2)
            :other_run => ("0", number - 1)
          }

          _ = send(sender, "abort {named_run}-{named}")
          if sender.is_station
              and aim is :current | :replaced
              and named > 0
              and aborted.add(named) {
            how: Text = if aim is :current { "aborted" } else { "aborted late" }
            expected.push("poll {named} {how} by {sender.name}")
          }
        }
      }
    }

    expect poll_log(since).filter(line => line.contains("aborted")) == expected
  })
}
