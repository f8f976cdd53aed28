// Runs the protocol over a network that loses, repeats, delays and reorders datagrams in both
// directions. Each answer is judged by what the crews really sent and when, which the server can't
// see. The judging knows nothing of challenges, and calls none of the server's rules.
import random

const default_lifetime = 2s
const stations: List<Text> = ["furnace", "mold", "crane"]

data Sent { sender: Text, command: Text, at: Duration }

fn Sent.is_go(self) -> Bool { @command.words().list() is ["go", _, _] }

// A request's tag is its position in `sent`.
type Datagram = request(tag: Int) | reply(tag: Int, line: Text)

// What a client has last been told. These clients believe any reply, however old.
data Heard { poll: Text = "0-0", challenge: Text = "none" }

type Foundry {
  rng: random.Rng,
  board: Board = Board.new(1, default_lifetime),
  now: Duration = 0s,
  tokens_made: Int = 0,
  sent: List<Sent> = [],
  in_flight: List<Datagram> = [],
  delivered: Set<Int> = Set(),  // the tags of the requests that have reached the server
  heard: Map<Text, Heard> = Map(),
  ready_until: Duration = 0s,  // what the display shows
  ready_poll: Text = "",
  ready_answers: Int = 0,
  does_pour: Bool,             // whether the supervisor starts, finishes and cancels
  sent_before_break: Int = 0,  // how many requests had been sent by the end of the latest break
  start_tag: Int? = none,      // the start that began or resumed the pour, while it's pouring
  started_polls: Set<Text> = Set(),
  ended_polls: Set<Text> = Set(),
  resumes: Int = 0,
  does_set_lifetimes: Bool,
  lifetimes: Map<Text, Duration> = Map(),  // by poll, for those that have their own
  promises: Map<Text, Duration> = Map(),  // by station, how long a display may rely on its approval
  last_reply: Text = "",
  kept_promises: Int = 0,  // how often a lifetime was set to less than a display had been told
  refusals: Map<Int, (Text, Text)> = Map(),  // by tag, the outcome and the poll that it was about
  refused_copies: Int = 0,
}

fn field(line: Str, name: Str) -> Text? {
  try line.words().filter_map(word => word.strip_prefix("{name}=")).first()
}

fn Foundry.heard_by(self, sender: Str) -> Heard { @heard.get(sender) else Heard {} }

fn Foundry.send(edit self, sender: Str, command: Str) {
  @in_flight.push(:request(@sent.size))
  @sent.push(Sent { sender, command, at: @now })
}

fn Foundry.send_go(edit self, station: Str) {
  heard = @heard_by(station)
  @send(station, "go {heard.poll} {heard.challenge}")
}

// Sends a command with a word left out or added, or in capitals.
fn Foundry.send_garbled(edit self, sender: Str) {
  heard = @heard_by(sender)
  commands: List<Text> = ["ask", "hold", "abort {heard.poll}", "go {heard.poll} {heard.challenge}"]
  command = commands[@rng.below(commands.size)]
  garbled: Text = match @rng.below(3) {
    0 => if command.cut_last(' ') is (start, some(_)) { start } else { "" }
    1 => "{command} now"
    else => command.upper_ascii()
  }

  @send(sender, garbled)
}

fn Foundry.lifetime_of(self, poll: Str) -> Duration { @lifetimes.get(poll) else default_lifetime }

fn Foundry.is_promised(self, station: Str) -> Bool {
  @promises.get(station) is some(until) and @now < until
}

fn Foundry.is_recent_go(self, sent: Sent, poll: Str, lifetime: Duration) -> Bool {
  sent.is_go() and sent.command.starts_with("go {poll} ") and @now - sent.at < lifetime
}

// Whether a recent go has arrived, and nothing else that the station sent after it has. These
// stations never just ask.
fn Foundry.really_approves(self, station: Str, poll: Str) -> Bool {
  own = @lifetime_of(poll)
  lifetime = if @is_promised(station) { max(own, default_lifetime) } else { own }
  for tag, sent in reverse @sent {
    if sent.sender != station or not @delivered.has(tag) { continue }
    if not sent.is_go() { return false }
    if @is_recent_go(sent, poll, lifetime) { return true }
  }

  false
}

fn Foundry.look_for_break(edit self, poll: Str) {
  if not stations.all(station => @really_approves(station, poll)) {
    @sent_before_break = @sent.size
  }
}

// Judges what a reply says of the pour, by what the supervisor sent and when.
fn Foundry.judge_pour(edit self, tag: Int, poll: Str, state: Str) {
  if @started_polls.has(poll) { expect state != "ready" and state != "waiting" }
  if @ended_polls.has(poll) { expect ["finished", "canceled", "aborted"].has(state) }

  request = copy @sent[tag]
  if state is "finished" | "canceled" and not @ended_polls.has(poll) {
    expect request.sender == "supervisor"
    expect request.command == if state == "finished" { "finish {poll}" } else { "cancel {poll}" }
  }

  if state is "finished" | "canceled" | "aborted" { @ended_polls.add(poll) }
  if state != "pouring" {
    @start_tag = none
    return
  }

  if @start_tag is none {
    expect request.sender == "supervisor" and request.command.starts_with("start {poll} ")
    @start_tag = tag
    if not @started_polls.add(poll) { @resumes += 1 }
  }

  expect @start_tag is some(start) and start >= @sent_before_break
}

// A poll's lifetime is the first that the supervisor's requests bring while it's open.
fn Foundry.judge_lifetime(edit self, request: Sent, poll: Str, reply: Str) {
  is_open = field(reply, "furnace") is not none
  if request.sender == "supervisor"
      and request.command.strip_prefix("lifetime {poll} ")?.to_int() is some(ms)
      and is_open
      and not @lifetimes.has(poll) {
    @lifetimes[poll] = 1ms * ms
    if @promises.any((_, until) => until > @now + 1ms * ms) { @kept_promises += 1 }
  }

  expect field(reply, "lifetime_ms") == @lifetimes.get(poll).map(lifetime => "{lifetime.ms()}")
}

// No approval runs out while a display may still rely on it, and none comes back without a go.
fn Foundry.judge_standings(edit self, request: Sent, reply: Str) {
  if not request.is_go() { @promises.swap_remove(request.sender) }
  for station in stations {
    if @is_promised(station) { expect field(reply, station) != "lapsed" }
    if field(reply, station) == "go" and field(@last_reply, station) != "go" {
      expect request.sender == station and request.is_go()
    }

    if request.sender == "display" and field(reply, "for_ms")?.to_int() is some(ms) {
      @promises[station] = max(@promises.get(station) else 0s, @now + 1ms * ms)
    }
  }

  @last_reply = reply
}

// A request that came too soon is refused in the same way for the rest of its poll.
fn Foundry.judge_copy(edit self, tag: Int, poll: Str, reply: Str) {
  outcome = reply.words().get(2) else panic("no outcome in {reply}")
  if @refusals.get(tag) is some((first_outcome, first_poll)) {
    expect field(@last_reply, "poll") == poll
    if poll == first_poll {
      expect outcome == first_outcome
      @refused_copies += 1
    }
  } else if outcome is "not_started" | "busy" {
    @refusals[tag] = (outcome, poll)
  }
}

// Returns the reply, once it has been judged.
fn Foundry.serve(edit self, tag: Int) -> Text {
  line = "{@sent[tag].sender} {tag} {@sent[tag].command}"
  request = protocol.parse_request(line, line.size) else panic("not a request: {line}")
  @tokens_made += 1
  now = MonotonicTime.distant_past() + @now
  reply = protocol.format_reply("{tag}", run(edit @board, request, "token{@tokens_made}", now))
  poll = field(reply, "poll") else panic("no poll in {reply}")
  if field(@last_reply, "poll") != poll { @promises.clear() }
  @look_for_break(poll)
  @delivered.add(tag)
  @judge_copy(tag, poll, reply)
  @judge_lifetime(@sent[tag], poll, reply)
  @judge_standings(@sent[tag], reply)
  @look_for_break(poll)
  @judge_pour(tag, poll, field(reply, "state") else panic("no state in {reply}"))

  was_aborted = field(reply, "pour") is not none
    and @delivered.any(other => @sent[other].command == "abort {poll}")
  expect (field(reply, "state") == "aborted") == was_aborted
  if field(reply, "state") == "ready" {
    expect stations.all(station => @really_approves(station, poll))
    @ready_answers += 1
  }

  for station in stations {
    if field(reply, station) == "go" { expect @really_approves(station, poll) }
  }

  reply
}

fn Foundry.deliver(edit self, datagram: Datagram) {
  match datagram {
    :request(tag) => {
      reply = @serve(tag)
      @in_flight.push(:reply(tag, reply))
    }
    :reply(tag, line) => {
      request = copy @sent[tag]
      poll = field(line, "poll") else panic("no poll in {line}")
      @heard[request.sender] = Heard { poll, challenge: field(line, "challenge") else "none" }
      if request.sender == "display" and field(line, "for_ms")?.to_int() is some(ms) {
        @ready_until = request.at + 1ms * ms
        @ready_poll = poll
      }
    }
  }
}

// The supervisor starts whenever it has a challenge, which a real one mustn't. Now and then a
// station sends one of its commands.
fn Foundry.send_pour_command(edit self) {
  heard = @heard_by("supervisor")
  command: Text = match @rng.below(150) {
    0 => "finish {heard.poll}"
    1 => "cancel {heard.poll}"
    2..=9 => "open {heard.poll} heat"
    else => "start {heard.poll} {heard.challenge}"
  }

  sender: Text = if @rng.below(60) == 0 { stations[@rng.below(3)] } else { "supervisor" }
  if sender == "supervisor" or not command.starts_with("open ") { @send(sender, command) }
}

// Most are sent while the display is on, since that's when a change can do harm.
fn Foundry.send_lifetime(edit self) {
  if @now >= @ready_until and @rng.below(100) > 0 { return }
  sender: Text = match @rng.below(10) {
    0 => stations[@rng.below(3)]
    1 => "display"
    else => "supervisor"
  }

  ms = [500, 500, 500, 777, 2000, 4000, 60_000][@rng.below(7)]
  @send(sender, "lifetime {@heard_by(sender).poll} {ms}")
}

fn Foundry.step(edit self) {
  station = stations[@rng.below(3)]
  match @rng.below(400) {
    0 => @send(station, "abort {@heard_by(station).poll}")
    1..=3 => @send("supervisor", "open {@heard_by("supervisor").poll} heat")
    4..=7 => @send(station, "hold")
    8..=89 => @send_go(station)
    90..=109 => @send("display", "ask")
    110..=129 => @now += 50ms * @rng.below(8)
    130..=139 => @now += 1us * @rng.below(350_000)  // Round times alone would hide rounding.
    140..=141 => @now += 50ms * @rng.below(45)
    142..=143 => @send_garbled(station)
    144..=179 if @does_pour => @send_pour_command()
    180..=199 if @does_set_lifetimes => @send_lifetime()
    else => {
      if @in_flight.is_empty() { return }

      // Most deliveries are of a recent datagram. What isn't removed may come again, much later.
      reach = if @rng.below(8) == 0 { @in_flight.size } else { min(3, @in_flight.size) }
      index = @in_flight.size - 1 - @rng.below(reach)
      datagram = if @rng.below(5) == 0 { copy @in_flight[index] } else { @in_flight.remove(index) }
      if @rng.below(10) > 0 { @deliver(datagram) }
    }
  }

  if @now < @ready_until {
    longest = max(@lifetime_of(@ready_poll), default_lifetime)
    expect stations.all(
      name => @sent.any(sent => sent.sender == name and @is_recent_go(sent, @ready_poll, longest))
    )
  }
}

// Delivers the latest request and then its reply, which it returns.
fn Foundry.round_trip(edit self) -> Text {
  reply = @serve(@sent.size - 1)
  @deliver(:reply(@sent.size - 1, reply))
  reply
}

// Once the network behaves, a poll can be opened and becomes ready.
fn Foundry.expect_recovery(edit self) {
  @send("supervisor", "ask")
  _ = @round_trip()
  if @does_pour {
    @send("supervisor", "cancel {@heard_by("supervisor").poll}")
    _ = @round_trip()
  }

  @send("supervisor", "open {@heard_by("supervisor").poll} heat")
  _ = @round_trip()
  for station in stations {
    @send(station, "hold")
    _ = @round_trip()
    @send_go(station)
    _ = @round_trip()
  }

  @send("display", "ask")
  expect field(@round_trip(), "for_ms") == "2000"
}

fn run_foundry(seed: Int, does_pour: Bool = false, does_set_lifetimes: Bool = false) -> Foundry {
  var foundry = Foundry { rng: random.new(seed), does_pour, does_set_lifetimes }
  for _ in 0..(if does_pour { 4000 } else { 1500 }) { foundry.step() }

  foundry.expect_recovery()
  foundry
}

test "ready is never wrong on a bad network" (seed: u32) { _ = run_foundry(seed) }

test "those runs are often ready, so they have something to judge" {
  var ready_answers = 0
  for seed in 0..20 { ready_answers += run_foundry(seed).ready_answers }

  expect ready_answers > 1000
}

test "pouring is never wrong on a bad network" (seed: u32) {
  _ = run_foundry(seed, does_pour: true)
}

test "those pours are often halted and resumed, and meet copies of refused requests" {
  var resumes = 0, refused_copies = 0
  for seed in 0..20 {
    foundry = run_foundry(seed, does_pour: true)
    resumes += foundry.resumes
    refused_copies += foundry.refused_copies
  }

  expect resumes > 30
  expect refused_copies > 10
}

test "neither is wrong when the supervisor sets lifetimes" (seed: u32, does_pour: Bool) {
  _ = run_foundry(seed, does_pour, does_set_lifetimes: true)
}

test "those lifetimes are often shorter than what a display was told" {
  var kept_promises = 0
  for seed in 0..20 {
    kept_promises += run_foundry(seed, true, does_set_lifetimes: true).kept_promises
  }

  expect kept_promises > 5
}
