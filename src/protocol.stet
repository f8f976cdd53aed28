// The text of requests and replies. Each is one line of ASCII words.
import ./ballots { Lifetime, Standing }
import ./polls { PollId, Pour, Refusal, Station, Status }

const max_request_size = 512

pub type Sender = supervisor | display | station(Station)

// A word that the sender chooses and the reply repeats, so that a late reply can be told apart.
pub type Tag = Text where 1 <= it.size <= 64 and it.bytes.all(byte => byte is '!'..='~')

pub type Command =
  | ask
  | open(replaced: PollId, pour: Pour)
  | go(poll: PollId, token: Text)
  | hold
  | abort(poll: PollId)
  | start(poll: PollId, token: Text)
  | finish(poll: PollId)
  | cancel(poll: PollId)
  | lifetime(poll: PollId, lifetime: Lifetime)

pub data Request {
  sender: Sender,
  tag: Tag?,          // none if a station's has no valid one, and so can't be answered
  command: Command?,  // none if it's malformed
}

// A datagram that has been taken apart, but whose signature hasn't been checked.
pub data Unverified { request: Request, line: [u8], signature: [u8] }

// Returns the station that this request puts on hold, whatever its outcome.
pub fn Request.held_station(self) -> Station? {
  :station(station) = @sender else return none
  match @command {
    some(:ask | :go(_, _) | :open(_, _)) => none
    some(:hold) => station

    // An abort of another poll may mean that the station has missed the change of poll.
    some(:abort(_)) => station

    // These can't be read or aren't allowed, but the crew may be trying to stop the pour.
    none | some(:start(_, _) | :finish(_) | :cancel(_) | :lifetime(_, _)) => station
  }
}

pub type Outcome = ok | refused(Refusal) | forbidden | malformed

pub data Reply {
  outcome: Outcome,
  poll: PollId,
  pour: Pour?,
  lifetime: Lifetime?,  // none unless the supervisor has set this poll's
  status: Status,
  standings: List<(Station, Standing)>,
  challenge: Text?,  // for a station's next go, or the supervisor's next start
}

pub fn Sender.name(self) -> Str {
  match self {
    :supervisor => "supervisor"
    :display => "display"
    :station(station) => station.name
  }
}

fn parse_sender(word: [u8]) -> Sender? {
  claim every sender: Sender { (result == sender) == (word == sender.name()) }

  match try word.utf8() {
    "supervisor" => :supervisor
    "display" => :display
    name => :station(try Station.from_name(name))
  }
}

fn parse_tag(word: [u8]) -> Tag? {
  claim every tag: Tag { (result == tag) == (word == tag) }

  Tag.of(try word.utf8())
}

fn parse_poll_id(word: [u8]) -> PollId? {
  (run, number) = word.cut('-')
  PollId { run: try run.parse_digits(16), number: try (try number).to_int() }
}

fn format_poll_id(id: PollId) -> Text { "{id.run.hex(16)}-{id.number}" }

fn parse_lifetime(word: [u8]) -> Lifetime? {
  claim every lifetime: Lifetime {
    (result == lifetime) == (word.parse_digits(10) is some(ms) and ms * 1000 == lifetime.micros())
  }

  Lifetime.of(Duration.from_ms(try word.parse_digits(10)))
}

// Whether these are a command's words in README.md's table.
spec fn spells(words: [[u8]], command: Command) -> Bool {
  match command {
    :ask => words.size == 1 and words[0] == "ask"
    :open(replaced, pour) => words.size == 3
      and words[0] == "open"
      and parse_poll_id(words[1]) == replaced
      and words[2] == pour
    :go(poll, token) =>
      words.size == 3 and words[0] == "go" and parse_poll_id(words[1]) == poll and words[2] == token
    :hold => words.size == 1 and words[0] == "hold"
    :abort(poll) => words.size == 2 and words[0] == "abort" and parse_poll_id(words[1]) == poll
    :start(poll, token) => words.size == 3
      and words[0] == "start"
      and parse_poll_id(words[1]) == poll
      and words[2] == token
    :finish(poll) => words.size == 2 and words[0] == "finish" and parse_poll_id(words[1]) == poll
    :cancel(poll) => words.size == 2 and words[0] == "cancel" and parse_poll_id(words[1]) == poll
    :lifetime(poll, lifetime) => words.size == 3
      and words[0] == "lifetime"
      and parse_poll_id(words[1]) == poll
      and parse_lifetime(words[2]) == lifetime
  }
}

fn parse_command(words: [[u8]]) -> Command? {
  claim every command: Command { (result == command) == spells(words, command) }

  match words {
    ["ask"] => :ask
    ["open", replaced, pour] => :open(try parse_poll_id(replaced), try Pour.of(try pour.utf8()))
    ["go", poll, token] => :go(try parse_poll_id(poll), try token.utf8())
    ["hold"] => :hold
    ["abort", poll] => :abort(try parse_poll_id(poll))
    ["start", poll, token] => :start(try parse_poll_id(poll), try token.utf8())
    ["finish", poll] => :finish(try parse_poll_id(poll))
    ["cancel", poll] => :cancel(try parse_poll_id(poll))
    ["lifetime", poll, ms] => :lifetime(try parse_poll_id(poll), try parse_lifetime(ms))
    else => none
  }
}

// A line's tag is its second word.
spec fn tag_of(line: [u8]) -> Tag? { parse_tag(try line.words().get(1)) }

// Reads the signed part of a request of `size` bytes. Returns none unless it begins with a
// station's name, or with another sender's and a tag. A reply never does, so two servers can't be
// made to answer each other forever.
pub fn parse_request(line: [u8], size: Int) -> Request? {
  claim every sender: Sender {
    (result is some(request) and request.sender == sender)
      == (line.words().get(0) is some(name)
        and name == sender.name()
        and (sender is :station(_) or tag_of(line) is not none))
  }

  // No command is read from a request that's too long, isn't UTF-8 or has no valid tag.
  claim if result is some(request) {
    request.tag == tag_of(line)
      and if size <= 512 and request.tag is not none and line.utf8() is not none {
        request.command == parse_command(line.words().list()[2..])
      } else {
        request.command is none
      }
  }

  var words = line.words()
  sender = try parse_sender(try words.next())
  tag = if words.next() is some(word) { parse_tag(word) } else { none }
  if tag is none and sender is not :station(_) { return none }
  is_readable = size <= max_request_size and tag is not none and line.utf8() is not none
  Request { sender, tag, command: if is_readable { parse_command(words.list()) } else { none } }
}

// Returns none if the datagram isn't a request followed by a signature, or if blanks after that
// signature are all that would make it a station's hold.
pub fn parse_datagram(datagram: [u8]) -> Unverified? {
  trimmed = datagram.trim_end()
  (line, signature) = trimmed.cut_last(' ')

  // Anyone can add blanks after a signature. Only one newline is taken to be the sender's own.
  own_size = min(datagram.size, trimmed.size + 1)
  var request = try parse_request(line, own_size)
  if datagram.size > max_request_size {
    // It's malformed. But a stranger mustn't be able to hold a station by padding a copy of its go.
    if request.sender is :station(_) and request.held_station() is none { return none }
    request.command = none
  }

  Unverified { request, line, signature: try signature }
}

// A reply's text, as README.md lays it out.
spec fn reply_text(tag: Tag, reply: Reply) -> [u8] {
  pour = if reply.pour is some(name) { " pour={name}".bytes } else { [] }
  lifetime = if reply.lifetime is some(own) {
    " lifetime_ms={own.micros().floor_div(1000)}".bytes
  } else {
    []
  }

  standings = if reply.status is :waiting | :ready(_) | :pouring(_) | :halted(_, _) {
    standings_text(reply.standings)
  } else {
    []
  }

  challenge = if reply.challenge is some(token) { " challenge={token}".bytes } else { [] }
  "server {tag} ".bytes
    + outcome_text(reply.outcome)
    + " poll={format_poll_id(reply.poll)}".bytes
    + pour
    + lifetime
    + " ".bytes
    + status_text(reply.status)
    + standings
    + challenge
}

spec fn status_text(status: Status) -> [u8] {
  match status {
    :no_poll => "state=no_poll".bytes
    :waiting => "state=waiting".bytes
    :ready(left) => "state=ready for_ms={left.micros().floor_div(1000)}".bytes
    :pouring(left) => "state=pouring for_ms={left.micros().floor_div(1000)}".bytes
    :halted(station, :lapsed) => "state=halted by={station.name} why=lapsed".bytes
    :halted(station, :hold) => "state=halted by={station.name} why=hold".bytes
    :finished(halts) => "state=finished halts={halts}".bytes
    :canceled => "state=canceled".bytes
    :aborted(station) => "state=aborted by={station.name}".bytes
  }
}

spec fn standings_text(standings: [(Station, Standing)]) -> [u8] {
  standings.flat_map(((station, standing)) => " {station.name}={standing.name}".bytes)
}

spec fn outcome_text(outcome: Outcome) -> [u8] {
  match outcome {
    :ok => "ok".bytes
    :refused(:wrong_poll) => "wrong_poll".bytes
    :refused(:stale) => "stale".bytes
    :refused(:ended) => "ended".bytes
    :refused(:not_ready) => "not_ready".bytes
    :refused(:busy) => "busy".bytes
    :refused(:not_started) => "not_started".bytes
    :refused(:already_set) => "already_set".bytes
    :forbidden => "forbidden".bytes
    :malformed => "malformed".bytes
  }
}

fn format_outcome(outcome: Outcome) -> Str {
  claim result == outcome_text(outcome)

  match outcome {
    :ok => "ok"
    :refused(refusal) => refusal.name
    :forbidden => "forbidden"
    :malformed => "malformed"
  }
}

fn format_status(status: Status) -> Text {
  claim result == status_text(status)

  // The number that a display reads is never more than the time that's left.
  claim if status is :ready(left) {
    result.strip_prefix("state=ready for_ms=") is some(digits)
      and digits.to_int() is some(ms)
      and ms * 1000 <= left.micros()
  }

  claim if status is :pouring(left) {
    result.strip_prefix("state=pouring for_ms=") is some(digits)
      and digits.to_int() is some(ms)
      and ms * 1000 <= left.micros()
  }

  match status {
    :no_poll => "state=no_poll"
    :waiting => "state=waiting"
    :ready(left) => "state=ready for_ms={left.ms()}"  // This rounds down.
    :pouring(left) => "state=pouring for_ms={left.ms()}"
    :halted(station, cause) => "state=halted by={station.name} why={cause.name}"
    :finished(halts) => "state=finished halts={halts}"
    :canceled => "state=canceled"
    :aborted(station) => "state=aborted by={station.name}"
  }
}

pub fn format_reply(tag: Tag, reply: Reply) -> Text {
  claim result == reply_text(tag, reply)

  var line = "server {tag} {format_outcome(reply.outcome)} poll={format_poll_id(reply.poll)}"
  if reply.pour is some(pour) { line.add(" pour={pour}") }
  if reply.lifetime is some(lifetime) { line.add(" lifetime_ms={lifetime.ms()}") }
  line.add(" {format_status(reply.status)}")
  if reply.status is :waiting | :ready(_) | :pouring(_) | :halted(_, _) {
    for (station, standing) in reply.standings { line.add(" {station.name}={standing.name}") }
  }

  if reply.challenge is some(token) { line.add(" challenge={token}") }
  line
}
