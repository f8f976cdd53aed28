// Judges the server's replies on the bad network of commands.tests, by what the crews and the
// supervisor really sent and when, which the server can't see. It knows nothing of challenges, and
// imports none of the server's rules.

pub const default_lifetime = 2s
pub const stations: List<Text> = ["furnace", "mold", "crane"]

// A request's tag is the number of requests that were sent before it.
pub data Sent { tag: Int, sender: Text, command: Text, at: Duration }

fn Sent.is_go(self) -> Bool { @command.words().list() is ["go", _, _] }

// How often the judge met the cases that a run is meant to reach. No verdict depends on it.
pub data Tally {
  ready_answers: Int = 0,
  resumes: Int = 0,
  kept_promises: Int = 0,  // how often a lifetime was set to less than a display had been told
  refused_copies: Int = 0,
}

pub type Judge {
  // What it's told.
  now: Duration = 0s,
  sent: List<Sent> = [],
  delivered: Set<Int> = Set(),  // the tags of the requests that have reached the server
  last_reply: Text = "",

  // What it works out about approvals.
  lifetimes: Map<Text, Duration> = Map(),  // by poll, for those that have their own
  promises: Map<Text, Duration> = Map(),  // by station, how long a display may rely on its approval
  sent_before_break: Int = 0,  // how many requests had been sent by the end of the latest break

  // What it remembers of earlier replies.
  start_tag: Int? = none,  // the start that began or resumed the pour, while it's pouring
  started_polls: Set<Text> = Set(),
  ended_polls: Set<Text> = Set(),
  refusals: Map<Int, (Text, Text)> = Map(),  // by tag, the outcome and the poll that it was about

  pub readonly tally: Tally = Tally {},
}

pub fn Judge.new() -> Judge { Judge {} }

pub fn field(line: Str, name: Str) -> Text? {
  try line.words().filter_map(word => word.strip_prefix("{name}=")).first()
}

pub fn Judge.note_sent(edit self, request: Sent) { @sent.push(request) }

// Judges the reply to a request that has just reached the server.
pub fn Judge.check_reply(edit self, request: Sent, reply: Str, now: Duration) {
  @now = now
  poll = field(reply, "poll") else panic("no poll in {reply}")
  if field(@last_reply, "poll") != poll { @promises.clear() }

  // This request may be the go that ends a break, so look for one before it counts as delivered.
  @look_for_break(poll)
  @delivered.add(request.tag)
  @check_copy(request.tag, poll, reply)
  @check_lifetime(request, poll, reply)
  @check_standings(request, reply)

  // It may also begin one, as a hold or a shorter lifetime does.
  @look_for_break(poll)
  @check_pour(request, poll, field(reply, "state") else panic("no state in {reply}"))
  @check_abort(poll, reply)
  @check_approvals(poll, reply)
  @last_reply = reply
}

// Judges a display that shows ready or pouring for this poll. Each station has to have sent a
// recent go for it, though a hold may have come since.
pub fn Judge.check_display(edit self, poll: Str, now: Duration) {
  @now = now
  longest = max(@lifetime_of(poll), default_lifetime)
  expect stations.all(
    name => @sent.any(sent => sent.sender == name and @is_recent_go(sent, poll, longest))
  )
}

fn Judge.lifetime_of(self, poll: Str) -> Duration { @lifetimes.get(poll) else default_lifetime }

fn Judge.is_promised(self, station: Str) -> Bool {
  @promises.get(station) is some(until) and @now < until
}

fn Judge.is_recent_go(self, sent: Sent, poll: Str, lifetime: Duration) -> Bool {
  sent.is_go() and sent.command.starts_with("go {poll} ") and @now - sent.at < lifetime
}

// Whether a recent go has arrived, and nothing else that the station sent after it has. These
// stations never just ask.
fn Judge.really_approves(self, station: Str, poll: Str) -> Bool {
  own = @lifetime_of(poll)
  lifetime = if @is_promised(station) { max(own, default_lifetime) } else { own }
  for tag, sent in reverse @sent {
    if sent.sender != station or not @delivered.has(tag) { continue }
    if not sent.is_go() { return false }
    if @is_recent_go(sent, poll, lifetime) { return true }
  }

  false
}

fn Judge.look_for_break(edit self, poll: Str) {
  if not stations.all(station => @really_approves(station, poll)) {
    @sent_before_break = @sent.size
  }
}

// A request that came too soon is refused in the same way for the rest of its poll.
fn Judge.check_copy(edit self, tag: Int, poll: Str, reply: Str) {
  outcome = reply.words().get(2) else panic("no outcome in {reply}")
  if @refusals.get(tag) is some((first_outcome, first_poll)) {
    expect field(@last_reply, "poll") == poll
    if poll == first_poll {
      expect outcome == first_outcome
      @tally.refused_copies += 1
    }
  } else if outcome is "not_started" | "busy" {
    @refusals[tag] = (outcome, poll)
  }
}

// A poll's lifetime is the first that the supervisor's requests bring while it's open.
fn Judge.check_lifetime(edit self, request: Sent, poll: Str, reply: Str) {
  is_open = field(reply, "furnace") is not none
  if request.sender == "supervisor"
      and request.command.strip_prefix("lifetime {poll} ")?.to_int() is some(ms)
      and is_open
      and not @lifetimes.has(poll) {
    @lifetimes[poll] = 1ms * ms
    if @promises.any((_, until) => until > @now + 1ms * ms) { @tally.kept_promises += 1 }
  }

  expect field(reply, "lifetime_ms") == @lifetimes.get(poll).map(lifetime => "{lifetime.ms()}")
}

// No approval runs out while a display may still rely on it, and none comes back without a go.
fn Judge.check_standings(edit self, request: Sent, reply: Str) {
  if not request.is_go() { @promises.swap_remove(request.sender) }
  for station in stations {
    if @is_promised(station) { expect field(reply, station) != "lapsed" }
    if field(reply, station) == "go" and field(@last_reply, station) != "go" {
      expect request.sender == station and request.is_go()
    }

    if request.sender == "display" and field(reply, "for_ms")?.to_int() is some(ms) {
      @promises[station] = max(@promises.get(station) else 0s, @now + 1ms * ms)
    }
  }
}

// Judges what a reply says of the pour, by what the supervisor sent and when.
fn Judge.check_pour(edit self, request: Sent, poll: Str, state: Str) {
  if @started_polls.has(poll) { expect state != "ready" and state != "waiting" }
  if @ended_polls.has(poll) { expect ["finished", "canceled", "aborted"].has(state) }

  if state is "finished" | "canceled" and not @ended_polls.has(poll) {
    expect request.sender == "supervisor"
    expect request.command == if state == "finished" { "finish {poll}" } else { "cancel {poll}" }
  }

  if state is "finished" | "canceled" | "aborted" { @ended_polls.add(poll) }
  if state != "pouring" {
    @start_tag = none
    return
  }

  if @start_tag is none {
    expect request.sender == "supervisor" and request.command.starts_with("start {poll} ")
    @start_tag = request.tag
    if not @started_polls.add(poll) { @tally.resumes += 1 }
  }

  expect @start_tag is some(start) and start >= @sent_before_break
}

// A poll shows as aborted just when an abort of it has arrived.
fn Judge.check_abort(self, poll: Str, reply: Str) {
  was_aborted =
    field(reply, "pour") is not none and @delivered.any(tag => @sent[tag].command == "abort {poll}")
  expect (field(reply, "state") == "aborted") == was_aborted
}

// Neither ready nor a station's go shows unless the approval is real.
fn Judge.check_approvals(edit self, poll: Str, reply: Str) {
  if field(reply, "state") == "ready" {
    expect stations.all(station => @really_approves(station, poll))
    @tally.ready_answers += 1
  }

  for station in stations {
    if field(reply, station) == "go" { expect @really_approves(station, poll) }
  }
}
