// Runs the protocol over a network that loses, repeats, delays and reorders datagrams in both
// directions. This file plays the network and the clients, and judge.tests judges each answer.
import random
import ./judge { Judge, Sent, Tally, default_lifetime, field, stations }

type Server { board: Board = Board.new(1, default_lifetime), tokens_made: Int = 0 }

fn Server.answer(edit self, sent: Sent, now: Duration) -> Text {
  line = "{sent.sender} {sent.tag} {sent.command}"
  request = protocol.parse_request(line, line.size) else panic("not a request: {line}")
  @tokens_made += 1
  reply = run(edit @board, request, "token{@tokens_made}", MonotonicTime.distant_past() + now)
  protocol.format_reply("{sent.tag}", reply)
}

type Datagram = request(Sent) | reply(to: Sent, line: Text)

type Network { in_flight: List<Datagram> = [] }

// Returns the datagram that arrives next, or none if it's lost or there isn't one.
fn Network.next_arrival(edit self, edit rng: random.Rng) -> Datagram? {
  if @in_flight.is_empty() { return none }

  // Most deliveries are of a recent datagram. What isn't removed may come again, much later.
  reach = if rng.below(8) == 0 { @in_flight.size } else { min(3, @in_flight.size) }
  index = @in_flight.size - 1 - rng.below(reach)
  datagram = if rng.below(5) == 0 { copy @in_flight[index] } else { @in_flight.remove(index) }
  if rng.below(10) > 0 { datagram } else { none }
}

// What a client has last been told. These clients believe any reply, however old.
data Heard { poll: Text = "0-0", challenge: Text = "none" }

type Clients {
  does_pour: Bool,  // whether the supervisor starts, finishes and cancels
  does_set_lifetimes: Bool,
  requests_sent: Int = 0,
  heard: Map<Text, Heard> = Map(),
  ready_until: Duration = 0s,  // what the display shows
  ready_poll: Text = "",
}

fn Clients.heard_by(self, sender: Str) -> Heard { @heard.get(sender) else Heard {} }

fn Clients.hear(edit self, request: Sent, reply: Str) {
  poll = field(reply, "poll") else panic("no poll in {reply}")
  @heard[request.sender] = Heard { poll, challenge: field(reply, "challenge") else "none" }
  if request.sender == "display" and field(reply, "for_ms")?.to_int() is some(ms) {
    @ready_until = request.at + 1ms * ms
    @ready_poll = poll
  }
}

fn Clients.go_from(self, station: Str) -> Text {
  heard = @heard_by(station)
  "go {heard.poll} {heard.challenge}"
}

type Foundry {
  rng: random.Rng,
  now: Duration = 0s,
  server: Server = Server {},
  network: Network = Network {},
  clients: Clients,
  judge: Judge = Judge.new(),
}

fn Foundry.new_request(edit self, sender: Str, command: Str) -> Sent {
  request = Sent { tag: @clients.requests_sent, sender, command, at: @now }
  @clients.requests_sent += 1
  @judge.note_sent(request)
  request
}

fn Foundry.send(edit self, sender: Str, command: Str) {
  request = @new_request(sender, command)
  @network.in_flight.push(:request(request))
}

// Returns the reply, once it has been judged.
fn Foundry.serve(edit self, request: Sent) -> Text {
  reply = @server.answer(request, @now)
  @judge.check_reply(request, reply, @now)
  reply
}

fn Foundry.deliver(edit self, datagram: Datagram) {
  match datagram {
    :request(request) => {
      reply = @serve(request)
      @network.in_flight.push(:reply(request, reply))
    }
    :reply(request, line) => @clients.hear(request, line)
  }
}

// Sends a command with a word left out or added, or in capitals.
fn Foundry.send_garbled(edit self, sender: Str) {
  heard = @clients.heard_by(sender)
  commands: List<Text> = ["ask", "hold", "abort {heard.poll}", "go {heard.poll} {heard.challenge}"]
  command = commands[@rng.below(commands.size)]
  garbled: Text = match @rng.below(3) {
    0 => if command.cut_last(' ') is (start, some(_)) { start } else { "" }
    1 => "{command} now"
    else => command.upper_ascii()
  }

  @send(sender, garbled)
}

// The supervisor starts whenever it has a challenge, which a real one mustn't. Now and then a
// station sends one of its commands.
fn Foundry.send_pour_command(edit self) {
  heard = @clients.heard_by("supervisor")
  command: Text = match @rng.below(150) {
    0 => "finish {heard.poll}"
    1 => "cancel {heard.poll}"
    2..=9 => "open {heard.poll} heat"
    else => "start {heard.poll} {heard.challenge}"
  }

  sender: Text = if @rng.below(60) == 0 { stations[@rng.below(3)] } else { "supervisor" }
  if sender == "supervisor" or not command.starts_with("open ") { @send(sender, command) }
}

// Most are sent while the display is on, since that's when a change can do harm.
fn Foundry.send_lifetime(edit self) {
  if @now >= @clients.ready_until and @rng.below(100) > 0 { return }
  sender: Text = match @rng.below(10) {
    0 => stations[@rng.below(3)]
    1 => "display"
    else => "supervisor"
  }

  ms = [500, 500, 500, 777, 2000, 4000, 60_000][@rng.below(7)]
  @send(sender, "lifetime {@clients.heard_by(sender).poll} {ms}")
}

fn Foundry.step(edit self) {
  station = stations[@rng.below(3)]
  match @rng.below(400) {
    0 => @send(station, "abort {@clients.heard_by(station).poll}")
    1..=3 => @send("supervisor", "open {@clients.heard_by("supervisor").poll} heat")
    4..=7 => @send(station, "hold")
    8..=89 => @send(station, @clients.go_from(station))
    90..=109 => @send("display", "ask")
    110..=129 => @now += 50ms * @rng.below(8)
    130..=139 => @now += 1us * @rng.below(350_000)  // Round times alone would hide rounding.
    140..=141 => @now += 50ms * @rng.below(45)
    142..=143 => @send_garbled(station)
    144..=179 if @clients.does_pour => @send_pour_command()
    180..=199 if @clients.does_set_lifetimes => @send_lifetime()
    else => if @network.next_arrival(edit @rng) is some(datagram) { @deliver(datagram) }
  }

  if @now < @clients.ready_until { @judge.check_display(@clients.ready_poll, @now) }
}

// Delivers a request and then its reply, which it returns.
fn Foundry.round_trip(edit self, sender: Str, command: Str) -> Text {
  request = @new_request(sender, command)
  reply = @serve(request)
  @clients.hear(request, reply)
  reply
}

// Once the network behaves, a poll can be opened and becomes ready.
fn Foundry.expect_recovery(edit self) {
  _ = @round_trip("supervisor", "ask")
  if @clients.does_pour {
    _ = @round_trip("supervisor", "cancel {@clients.heard_by("supervisor").poll}")
  }

  _ = @round_trip("supervisor", "open {@clients.heard_by("supervisor").poll} heat")
  for station in stations {
    _ = @round_trip(station, "hold")
    _ = @round_trip(station, @clients.go_from(station))
  }

  expect field(@round_trip("display", "ask"), "for_ms") == "2000"
}

fn run_foundry(seed: Int, does_pour: Bool = false, does_set_lifetimes: Bool = false) -> Tally {
  var foundry = Foundry {
    rng: random.new(seed),
    clients: Clients { does_pour, does_set_lifetimes },
  }

  for _ in 0..(if does_pour { 4000 } else { 1500 }) { foundry.step() }

  foundry.expect_recovery()
  foundry.judge.tally
}

test "ready is never wrong on a bad network" (seed: u32) { _ = run_foundry(seed) }

test "those runs are often ready, so they have something to judge" {
  var ready_answers = 0
  for seed in 0..20 { ready_answers += run_foundry(seed).ready_answers }

  expect ready_answers > 1000
}

test "pouring is never wrong on a bad network" (seed: u32) {
  _ = run_foundry(seed, does_pour: true)
}

test "those pours are often halted and resumed, and meet copies of refused requests" {
  var resumes = 0, refused_copies = 0
  for seed in 0..20 {
    tally = run_foundry(seed, does_pour: true)
    resumes += tally.resumes
    refused_copies += tally.refused_copies
  }

  expect resumes > 30
  expect refused_copies > 10
}

test "neither is wrong when the supervisor sets lifetimes" (seed: u32, does_pour: Bool) {
  _ = run_foundry(seed, does_pour, does_set_lifetimes: true)
}

test "those lifetimes are often shorter than what a display was told" {
  var kept_promises = 0
  for seed in 0..20 {
    kept_promises += run_foundry(seed, true, does_set_lifetimes: true).kept_promises
  }

  expect kept_promises > 5
}
