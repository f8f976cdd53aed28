// These tests run the real main on a simulated network and clock.
import server/scenarios { checkpoint, kill, send_sigterm, start, udp_connect_to, write_bytes }

with scenarios

const senders: List<Text> = ["supervisor", "display", "furnace", "mold", "crane"]

fn with_server(scenario: fn()) {
  scenarios.run(main, settings: ["--listen", "127.0.0.1:8090"], () => {
    for sender in senders { udp_connect_to(sender, 8090) }

    scenario()
  })
}

// Sends one datagram from the named client, and returns the reply, which is empty if none came.
fn exchange(client: Str, datagram: [u8]) -> Text {
  write_bytes(client, datagram, 100ms).bytes().utf8_lossy()
}

// Sends a command, and returns what the reply has after its tag.
fn send(sender: Str, command: Str) -> Text {
  reply = exchange(sender, "{sender} t1 {command}")
  reply.trim().strip_prefix("server t1 ") else panic("not a reply: {reply}")
}

fn field(reply: Str, name: Str) -> Text {
  reply.words().filter_map(word => word.strip_prefix("{name}=")).first()
    else panic("no {name} in {reply}")
}

fn shown(name: Str) -> Text { field(send("display", "ask"), name) }

// Returns the new poll's id.
fn open_poll(pour: Str) -> Text {
  reply = send("supervisor", "open {shown("poll")} {pour}")
  expect reply.starts_with("ok ")
  field(reply, "poll")
}

test "anyone may ask, and there's no poll at first" {
  with_server(() => {
    for sender in senders {
      expect send(sender, "ask") == "ok poll={shown("poll")} state=no_poll"
    }
  })
}

test "the supervisor opens a poll, and nobody else can" {
  with_server(() => {
    since = checkpoint()
    poll = open_poll("heat-42")
    expect since.was_logged("poll 1 opened for heat-42")
    for sender in senders[1..] {
      expect send(sender, "open {poll} heat-43").starts_with("forbidden ")
    }

    expect send("display", "ask").starts_with("ok poll={poll} pour=heat-42 state=waiting")
  })
}

test "a repeated or late request to open a poll changes nothing" {
  with_server(() => {
    before = shown("poll")
    first = open_poll("heat-42")
    expect send("supervisor", "open {before} heat-42").starts_with("ok poll={first} ")
    expect send("supervisor", "open {before} heat-41").starts_with("wrong_poll poll={first} ")

    second = open_poll("heat-42")
    expect second != first
    expect send("supervisor", "open {before} heat-42").starts_with("wrong_poll poll={second} ")
  })
}

test "a request from before a restart can't open a poll after it" {
  with_server(() => {
    before = shown("poll")
    first = open_poll("heat-42")
    kill()
    start([])
    expect send("supervisor", "open {before} heat-42").starts_with("wrong_poll ")
    expect shown("state") == "no_poll"
    expect open_poll("heat-42") != first
  })
}

test "a command that can't be read is reported" {
  with_server(() => {
    for command in [
      "", "pour", "ASK", "ask twice", "open", "open 1-0", "open 1 heat", "open 1-0 é",
    ] {
      expect send("display", command).starts_with("malformed ")
    }
  })
}

test "a datagram that isn't a request gets no reply" {
  with_server(() => {
    for line in ["display", "ladle t1 ask", "server t1 ok", "display {"t".repeat(65)} ask"] {
      expect exchange("display", line) == ""
    }

    expect exchange("display", [0xff, 0]) == ""
    expect exchange("display", "display t1 ask{" ".repeat(600)}") == ""
    expect send("display", "ask").starts_with("ok ")
  })
}

test "a stop signal ends the server cleanly" {
  with_server(() => {
    since = checkpoint()
    send_sigterm()
    expect since.exit_codes() == [0] and checkpoint().at - since.at < 1000
  })
}
