// Opening a poll, and naming it.
import server/scenarios { checkpoint, kill, start }
import ../main {
  Party, count_varying_bits, field, new_go, open_poll, ready_poll, send, shown, stations,
  with_server,
}

with scenarios

test "anyone may ask, and there's no poll at first" {
  with_server(() => {
    for sender in Party.all {
      expect send(sender, "ask") == "ok poll={shown("poll")} state=no_poll"
    }
  })
}

test "the supervisor opens a poll, and nobody else can" {
  with_server(() => {
    since = checkpoint()
    poll = open_poll("heat-42")
    expect since.was_logged("poll 1 opened for heat-42")
    for sender in [Party.display] + stations {
      expect send(sender, "open {poll} heat-43").starts_with("forbidden ")
    }

    expect send(:display, "ask").starts_with("ok poll={poll} pour=heat-42 state=waiting")
  })
}

test "a repeated or late request to open a poll changes nothing" {
  with_server(() => {
    before = shown("poll")
    first = open_poll("heat-42")
    expect send(:supervisor, "open {before} heat-42").starts_with("ok poll={first} ")
    expect send(:supervisor, "open {before} heat-41").starts_with("wrong_poll poll={first} ")

    second = open_poll("heat-42")
    expect second != first
    expect send(:supervisor, "open {before} heat-42").starts_with("wrong_poll poll={second} ")
  })
}

test "an open that names the largest or the smallest number is only the wrong poll" {
  with_server(() => {
    poll = open_poll("heat-42")
    far = "{poll.cut('-').0}-{each(Int.max_value(), Int.min_value())}"
    expect send(:supervisor, "open {far} heat-42").starts_with("wrong_poll poll={poll} ")
  })
}

test "a request from before a restart can't open a poll after it" {
  with_server(() => {
    before = shown("poll")
    first = open_poll("heat-42")
    kill()
    start([])
    expect send(:supervisor, "open {before} heat-42").starts_with("wrong_poll ")
    expect shown("state") == "no_poll"
    expect open_poll("heat-42") != first
  })
}

test "the ids of different runs never repeat, and vary in 63 bits" {
  with_server(() => {
    runs = List.filled_by(48, _ => {
      kill()
      start([])
      copy shown("poll").cut('-').0
    })

    expect Set.of(runs).size == 48
    expect count_varying_bits(runs) == 63
  })
}

test "no approval carries into a new poll" {
  with_server(() => {
    first = ready_poll()
    old_token = field(send(:crane, "ask"), "challenge")
    second = open_poll("heat-42")
    expect send(:crane, "go {first} {old_token}").starts_with("wrong_poll ")
    expect send(:crane, "go {second} {old_token}").starts_with("stale ")
    expect send(:crane, new_go(:crane, first)).starts_with("wrong_poll ")
    expect send(:display, "ask").ends_with("state=waiting furnace=silent mold=silent crane=silent")
  })
}

test "there's nothing to vote on before the first poll" {
  with_server(() => {
    poll = shown("poll")
    expect send(:mold, "abort {poll}") == "wrong_poll poll={poll} state=no_poll"
    expect send(:mold, "go {poll} 00") == "wrong_poll poll={poll} state=no_poll"
    _ = ready_poll()
  })
}

test "the supervisor's commands have to name the current poll" {
  with_server(() => {
    command = each("start P c0de", "finish P", "cancel P", "lifetime P 4000")
    before = shown("poll")
    expect send(:supervisor, command.replace("P", before))
      == "wrong_poll poll={before} state=no_poll"
    first = open_poll("heat-41")
    second = ready_poll()
    expect send(:supervisor, command.replace("P", first))
      .starts_with("wrong_poll poll={second} pour=heat-42 state=ready ")
  })
}

test "the supervisor's commands are forbidden to others, and are a station's hold" {
  with_server(() => {
    first = open_poll("heat-41")
    poll = ready_poll()
    command = each("start P c0de", "finish P", "cancel P", "lifetime P 4000")
      .replace("P", each(poll, first))
    expect send(:display, command).starts_with("forbidden poll={poll} pour=heat-42 state=ready ")

    overtaken = new_go(:crane, poll)
    held = "poll={poll} pour=heat-42 state=waiting furnace=go mold=go crane=hold "
    expect send(:crane, command).starts_with("forbidden {held}")
    expect send(:crane, overtaken).starts_with("stale {held}")
  })
}
