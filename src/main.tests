// The helpers for scenes, which run the real main on a simulated network and clock. The scenes
// about starting and stopping are here, and the rest are in scenes/, with a file for each subject.
import sha256
import server/scenarios { checkpoint, kill, send_sigterm, start, udp_connect_to, wait, write_bytes }

with scenarios

pub table Party | is_station: Bool {
  supervisor    | false
  display       | false
  furnace       | true
  mold          | true
  crane         | true
}

pub const stations: List<Party> = Party.all.filter(party => party.is_station)

pub fn Party.key(self) -> Text { "the test key of the {@name}" }

pub fn Party.key_variable(self) -> Text { "{@name.upper_ascii()}_KEY" }

pub const strangers_key = "the test key of a stranger"

pub fn with_server(scenario: fn()) {
  variables = Party.all.map(party => "{party.key_variable()}={party.key()}")
  settings = ["--listen", "127.0.0.1:8090"] + variables.map(variable => variable[..])
  scenarios.run(main, settings: settings, () => {
    for party in Party.all { udp_connect_to(party.name, 8090) }

    scenario()
  })
}

pub fn restart_with_lifetime(lifetime_ms: Int) {
  kill()
  start(["--listen", "127.0.0.1:8090", "--lifetime", "{lifetime_ms}ms"])
}

// Lets the clock reach a time that's counted as a checkpoint's is.
pub fn wait_until(ms: Int) { wait(1ms * (ms - checkpoint().at)) }

pub fn signature(key: Str, line: [u8]) -> Text { codec.hex(sha256.hmac_bytes(key, line)) }

pub fn signed_with(key: Str, line: [u8]) -> List<u8> { concat([line, " {signature(key, line)}\n"]) }

pub fn signed_by(party: Party, line: [u8]) -> List<u8> { signed_with(party.key(), line) }

// Sends one datagram from the named socket, and returns the reply, which is empty if none came.
pub fn exchange(socket: Str, datagram: [u8], timeout: Duration = 100ms) -> Text {
  write_bytes(socket, datagram, timeout).bytes().utf8_lossy()
}

// Sends a command, and returns what the reply has between its tag and its signature. Sending it
// again with the same tag makes a copy.
pub fn send(sender: Party, command: Str, tag: Str = "t1") -> Text {
  // A simulation makes each of the server's steps a little late, which adds up if requests queue.
  reply = exchange(sender.name, signed_by(sender, "{sender.name} {tag} {command}"), timeout: 1s)
  (line, _) = reply.cut_last(' ')
  expect reply.bytes == signed_by(sender, line)
  line.strip_prefix("server {tag} ") else panic("not a reply: {reply}")
}

pub fn field(reply: Str, name: Str) -> Text {
  reply.words().filter_map(word => word.strip_prefix("{name}=")).first()
    else panic("no {name} in {reply}")
}

pub fn shown(name: Str) -> Text { field(send(:display, "ask"), name) }

// Returns the new poll's id.
pub fn open_poll(pour: Str) -> Text {
  reply = send(:supervisor, "open {shown("poll")} {pour}")
  expect reply.starts_with("ok ")
  field(reply, "poll")
}

// Fetches a challenge, and returns a go that answers it.
pub fn new_go(station: Party, poll: Str) -> Text {
  "go {poll} {field(send(station, "ask"), "challenge")}"
}

pub fn approve(station: Party, poll: Str) {
  expect send(station, new_go(station, poll)).starts_with("ok ")
}

pub fn approve_all(poll: Str) {
  for station in stations { approve(station, poll) }
}

pub fn ready_poll() -> Text {
  poll = open_poll("heat-42")
  approve_all(poll)
  expect shown("state") == "ready"
  poll
}

// Fetches a challenge, and returns a start that answers it.
pub fn new_start(poll: Str) -> Text {
  "start {poll} {field(send(:supervisor, "ask"), "challenge")}"
}

// Returns the start that it sent.
pub fn start_pour(poll: Str) -> Text {
  command = new_start(poll)
  expect send(:supervisor, command).starts_with("ok poll={poll} pour=heat-42 state=pouring ")
  command
}

pub fn pouring_poll() -> Text {
  poll = ready_poll()
  _ = start_pour(poll)
  poll
}

// Returns what the log has said about polls.
pub fn poll_log(since: scenarios.Checkpoint) -> List<Text> {
  since.log_lines().filter_map(line => "poll {try line.cut_text("poll ").1}")
}

// Counts the bits that aren't the same in all of these hex numbers, which have to be equally long.
pub fn count_varying_bits(numbers: [Text]) -> Int {
  samples = numbers.map(number => codec.from_hex(number) else panic("not hex: {number}"))
  var count = 0
  for index, first in samples[0] {
    for bit in 0..8 {
      if samples.any(sample => ((sample[index] ^ first) >> bit) & 1 == 1) { count += 1 }
    }
  }

  count
}

test "the server won't start without every key" {
  with_server(() => {
    name = each(Party.all).key_variable()
    kill()
    since = checkpoint()
    start(["{name}="])
    expect since.exit_codes() == [2] and since.was_logged(name)
  })
}

test "the server won't start if two parties have the same key" {
  with_server(() => {
    index = each(0..4)
    first = Party.all[index]
    second = Party.all[each(index + 1..5)]
    kill()
    since = checkpoint()
    start(["{second.key_variable()}={first.key()}"])
    expect since.exit_codes() == [2]
    expect since.was_logged(first.name) and since.was_logged(second.name)
    expect since.places_reached(first.key()).is_empty()
  })
}

test "the server won't start with a lifetime that's out of range" {
  with_server(() => {
    since = checkpoint()
    restart_with_lifetime(each(499, 60_001))
    expect since.exit_codes() == [2] and since.was_logged("--lifetime")
  })
}

test "a stop signal ends the server cleanly" {
  with_server(() => {
    since = checkpoint()
    send_sigterm()
    expect since.exit_codes() == [0] and checkpoint().at - since.at < 1000
  })
}
