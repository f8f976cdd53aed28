// The current poll, and the rules for changing it.
import ./ballots { Ballot, Lifetime }
import ./starts { StartChallenges }

// No reply says ready or pouring for longer than this, whatever the lifetime, since a display that
// hears nothing more would miss an abort for that long.
const longest_answer = 2s

pub type Station = furnace | mold | crane

// The supervisor's name for a pour, such as "heat-42".
pub type Pour = Text where 1 <= it.size <= 64 and it.bytes.all(byte => byte is '!'..='~')

// `run` is chosen at random whenever the server starts, so that a message from before a restart
// can't name a poll from after it. `number` counts the polls that this run has opened.
pub data PollId { run: Int, number: Int }

// Why a station stopped approving.
pub type Cause = lapsed | hold

// How far a poll has got.
pub type Phase =
  | polling
  | pouring
  | halted(by: Station, why: Cause)
  | finished
  | canceled
  | aborted(by: Station)

pub fn Phase.is_under_way(self) -> Bool { self is :pouring | :halted(_, _) }

pub fn Phase.has_ended(self) -> Bool { self is :finished | :canceled | :aborted(_) }

pub type Status =
  | no_poll
  | waiting
  | ready(left: Duration)
  | pouring(left: Duration)
  | halted(by: Station, why: Cause)
  | finished(halts: Int)
  | canceled
  | aborted(by: Station)

// Why a request didn't count.
pub type Refusal =
  | wrong_poll   // It doesn't name the current poll.
  | ended        // The poll has been finished, canceled or aborted.
  | stale        // Its challenge has run out, been used or been withdrawn.
  | not_ready    // It would start a pour that some station doesn't approve.
  | busy         // It would replace a poll whose pour is under way.
  | not_started  // It would finish a pour that never began.
  | already_set  // It would change a lifetime that the supervisor has set.

// A request to replace or finish the current poll. A copy has the same tag, and a new try doesn't.
pub type Attempt = open(tag: Text?, pour: Pour) | finish(tag: Text?)

// An abort of the poll that the current one replaced.
pub data LateAbort { poll: PollId, by: Station }

pub type Board {
  pub readonly default_lifetime: Lifetime,
  pub readonly id: PollId,
  pub readonly own_lifetime: Lifetime? = none,  // none until the supervisor sets this poll's
  pub readonly pour: Pour? = none,  // none until the first poll is opened
  pub readonly ballots: [Ballot; 3] = blank_ballots(),  // by station
  pub readonly phase: Phase = :polling,
  pub readonly halts: Int = 0,  // how often it has gone from pouring to halted
  pub readonly start_challenges: StartChallenges = StartChallenges.new(),

  // The attempts that got `busy` or `not_started` in this poll. Unlike other refusals, those would
  // stop applying as the pour went on, and a late copy would then take effect.
  pub readonly too_soon: Set<Attempt> = Set(),

  // The poll that this one replaced, unless that was already aborted, and the first abort of it to
  // arrive since. They're kept for the log.
  pub readonly previous: PollId? = none,
  pub readonly late_abort: LateAbort? = none,
}
  claim @id.number >= 0
  claim if @pour is none { @phase is :polling and @too_soon.is_empty() }

  // While a station is silent or on hold, nothing is pouring and the supervisor has no challenge.
  claim if @phase is :pouring or not @start_challenges.open.is_empty() {
    every ballot in @ballots { ballot.latest is :go(_) }
  }

  // An id is never used for a second poll.
  claim every method {
    @id.run == old @id.run
      and @id.number >= old @id.number
      and (@id != old @id or @pour == old @pour)
  }

  claim every method { @default_lifetime == old @default_lifetime }

  // A lifetime that's been set lasts just as long as its poll does.
  claim every method {
    if @id != old @id {
      @own_lifetime is none
    } else {
      old @own_lifetime is none or @own_lifetime == old @own_lifetime
    }
  }

  // An abort lasts as long as its poll does.
  claim every method {
    if @id == old @id and old @phase is :aborted(_) { @phase == old @phase }
  }

  // Only an abort can change how a poll ended.
  claim every method {
    if @id == old @id and (old @phase).has_ended() { @phase == old @phase or @phase is :aborted(_) }
  }

fn blank_ballots() -> [Ballot; 3] { [Ballot.new(), Ballot.new(), Ballot.new()] }

pub fn Board.new(run: Int, lifetime: Lifetime) -> Board {
  claim result.id.run == run and result.default_lifetime == lifetime
  claim result.pour is none and result.phase is :polling and result.is_blank()

  Board { default_lifetime: lifetime, id: PollId { run, number: 0 } }
}

pub fn Board.lifetime(self) -> Lifetime {
  // The other claims call this, so they wouldn't see a slip in it.
  claim if @own_lifetime is some(own) { result == own } else { result == @default_lifetime }

  @own_lifetime else @default_lifetime
}

pub fn Board.ballot(self, station: Station) -> read Ballot { @ballots[Int(station)] }

pub fn Board.is_open(self) -> Bool { @pour is not none and not @phase.has_ended() }

pub spec fn Board.is_blank(self) -> Bool {
  @halts == 0
    and @own_lifetime is none
    and @start_challenges.open.is_empty()
    and @too_soon.is_empty()
    and every ballot in @ballots {
      ballot.latest is :silent
        and ballot.challenges.is_empty()
        and ballot.promised_until == MonotonicTime.distant_past()
    }
}

// Whether the two differ in nothing but the supervisor's challenges and refusals, and what displays
// were told.
pub spec fn Board.is_same_poll_as(self, other: Board) -> Bool {
  @id == other.id
    and @pour == other.pour
    and @own_lifetime == other.own_lifetime
    and @phase == other.phase
    and @halts == other.halts
    and @previous == other.previous
    and @late_abort == other.late_abort
    and every station: Station { @ballot(station).is_same_vote_as(other.ballot(station)) }
}

pub spec fn Board.with_lifetime(self, lifetime: Lifetime) -> Board {
  Board { ..self, own_lifetime: lifetime }
}

pub spec fn Board.has_recent_go(self, station: Station, now: MonotonicTime) -> Bool {
  @ballot(station).approves(now, @lifetime())
}

pub spec fn Board.all_approve(self, now: MonotonicTime) -> Bool {
  @has_recent_go(:furnace, now) and @has_recent_go(:mold, now) and @has_recent_go(:crane, now)
}

pub spec fn Board.had_issued(self, station: Station, token: Str, time: MonotonicTime) -> Bool {
  any challenge in @ballot(station).challenges {
    challenge.token == token and challenge.issued == time
  }
}

pub spec fn Board.accepts_go(
  self,
  station: Station,
  poll: PollId,
  token: Str,
  now: MonotonicTime,
) -> Bool {
  poll == @id and @is_open() and any challenge in @ballot(station).challenges {
    challenge.token == token and ballots.is_recent(challenge.issued, now, @lifetime())
  }
}

pub spec fn Board.gave_supervisor(self, token: Str, now: MonotonicTime) -> Bool {
  any challenge in @start_challenges.open {
    challenge.token == token and challenge.is_fresh(now, @lifetime())
  }
}

// Whether no other station's go ran out before this one's, or together with it and ahead of it in
// the order of furnace, mold and crane.
pub spec fn Board.lapsed_first(self, station: Station, now: MonotonicTime) -> Bool {
  @ballot(station).latest is :go(since)
    and not @has_recent_go(station, now)
    and every other: Station {
      if @ballot(other).latest is :go(other_since) and not @has_recent_go(other, now) {
        end = max(since + @lifetime(), @ballot(station).promised_until)
        other_end = max(other_since + @lifetime(), @ballot(other).promised_until)
        end < other_end or (end == other_end and Int(station) <= Int(other))
      }
    }
}

// The phase, allowing for a lapse that hasn't been recorded yet.
pub fn Board.phase_at(self, now: MonotonicTime) -> Phase {
  claim if @phase is :pouring and not @all_approve(now) {
    result is :halted(station, :lapsed) and @lapsed_first(station, now)
  } else {
    result == @phase
  }

  if @phase is :pouring and @first_to_lapse(now) is some(station) {
    return :halted(station, :lapsed)
  }

  @phase
}

fn Board.first_to_lapse(self, now: MonotonicTime) -> Station? {
  var first: Station? = none, earliest = now
  for station in Station.all {
    ran_out = @ballot(station).lapsed_go(now, @lifetime()) else continue
    if first is none or ran_out < earliest {
      first = station
      earliest = ran_out
    }
  }

  first
}

pub fn Board.status(self, now: MonotonicTime) -> Status {
  claim (result is :ready(_) | :pouring(_))
    == (@is_open() and @phase is not :halted(_, _) and @all_approve(now))
  claim (result is :no_poll) == (@pour is none)
  claim match @phase_at(now) {
    :polling => result is :no_poll | :waiting | :ready(_)
    :pouring => result is :pouring(_)
    :halted(station, cause) => result == :halted(station, cause)
    :finished => result == :finished(@halts)
    :canceled => result is :canceled
    :aborted(station) => result == :aborted(station)
  }

  // A display that trusts the answer for as long as it says never outlasts an approval.
  claim if result is :ready(left) | :pouring(left) {
    0s < left <= min(@lifetime(), 2s) and every later: MonotonicTime {
      if now <= later and later - now < left { @all_approve(later) }
    }
  }

  // It's what's left of the first of them to run out, up to a lifetime or 2 seconds, so a display
  // doesn't go out early either.
  claim if result is :ready(left) | :pouring(left) {
    every station: Station {
      @ballot(station).latest is :go(since)
        and left <= max(@lifetime() - (now - since), @ballot(station).promised_until - now)
    }
  }

  claim if result is :ready(left) | :pouring(left) {
    any ballot in @ballots {
      ballot.latest is :go(since)
        and left == min(
          min(@lifetime(), 2s),
          max(@lifetime() - (now - since), ballot.promised_until - now),
        )
    }
  }

  if @pour is none { return :no_poll }
  match @phase_at(now) {
    :polling => if @approval_left(now) is some(left) { :ready(left) } else { :waiting }
    :pouring => :pouring(@approval_left(now) else panic("a break would have halted the pour"))
    :halted(station, cause) => :halted(station, cause)
    :finished => :finished(@halts)
    :canceled => :canceled
    :aborted(station) => :aborted(station)
  }
}

// Returns how much longer a reply may say that all three stations approve, or none if they don't.
fn Board.approval_left(self, now: MonotonicTime) -> Duration? {
  var shortest: Duration = min(@lifetime(), longest_answer)
  for ballot in @ballots {
    shortest = min(shortest, try ballot.approval_left(now, @lifetime()))
  }

  shortest
}

// Records for how long the reply that a display is about to get lets it show ready or pouring.
pub fn Board.promise_display(edit self, now: MonotonicTime) {
  claim @status(now) == (old self).status(now)
  claim @is_same_poll_as(old self) and identical(@start_challenges, old @start_challenges)
  claim every station: Station {
    @ballot(station).promised_until
      == if @status(now) is :ready(left) | :pouring(left) {
        max((old self).ballot(station).promised_until, now + left)
      } else {
        (old self).ballot(station).promised_until
      }
  }

  if @status(now) is :ready(left) | :pouring(left) {
    for station in Station.all { @ballots[Int(station)].promise(now + left) }
  }
}

// Records a break that has begun since the last request. This has to come before each request,
// since a go would otherwise cover up the lapse before it.
pub fn Board.notice_lapse(edit self, now: MonotonicTime) {
  claim if (old self).all_approve(now) { identical(self, old self) }
  claim @id == old @id and identical(@ballots, old @ballots)
  claim @phase == (old self).phase_at(now)
  claim @halts == old @halts + if @phase != old @phase { 1 } else { 0 }

  if @approval_left(now) is none { @start_challenges.withdraw_all() }
  if @phase_at(now) is :halted(station, cause) { @halt_if_pouring(station, cause) }
}

fn Board.halt_if_pouring(edit self, station: Station, cause: Cause) {
  if @phase is not :pouring { return }
  @phase = :halted(station, cause)
  @halts += 1
}

// Opens a poll in place of the current one, which the supervisor has to name. That's what stops a
// late or repeated request from replacing a newer poll.
pub fn Board.open(edit self, replaced: PollId, pour: Pour, tag: Text?) {
  claim if replaced == old @id
      and not (old @phase).is_under_way()
      and not (old @too_soon).has(:open(tag, pour)) {
    succeeds and @id.number == old @id.number + 1 and @pour == pour
  } else {
    identical(self, Board { ..old self, too_soon: @too_soon })
  }

  // Nothing carries over.
  claim if @id != old @id { @phase is :polling and @is_blank() }

  // A repeat of the request that opened the current poll succeeds too.
  if replaced == PollId { ..@id, number: @id.number - 1 } and pour == @pour { return }
  if replaced != @id { fail Refusal.wrong_poll }
  if @refuses(:open(tag, pour), is_too_soon: @phase.is_under_way()) { fail Refusal.busy }

  previous: PollId? = if @pour is none or @phase is :aborted(_) { none } else { @id }
  @id.number += 1
  self = Board { default_lifetime: @default_lifetime, id: @id, pour, previous }
}

// An attempt that comes too soon is refused, and so is every copy of it until the next poll.
fn Board.refuses(edit self, take attempt: Attempt, is_too_soon: Bool) -> Bool {
  proved require if is_too_soon { @pour is not none }

  if not is_too_soon { return @too_soon.has(attempt) }
  @too_soon.add(attempt)
  true
}

// Returns the token for a station's next go, or none if there's nothing to vote on.
pub fn Board.issue_challenge(
  edit self,
  station: Station,
  unused_token: Str,
  now: MonotonicTime,
) -> Text? {
  claim (result is not none) == @is_open()
  claim every other: Station { @ballot(other).latest == (old self).ballot(other).latest }

  if not @is_open() { return none }
  @ballots[Int(station)].issue_challenge(unused_token, now, @lifetime())
}

// Returns the token for the supervisor's next start, or none if the pour can't be started now.
pub fn Board.issue_start_challenge(edit self, unused_token: Str, now: MonotonicTime) -> Text? {
  if not @is_open() or @phase is :pouring or @approval_left(now) is none { return none }
  @start_challenges.issue(unused_token, now, @lifetime())
}

fn Board.check_is_current(self, poll: PollId) {
  if poll != @id or @pour is none { fail Refusal.wrong_poll }
}

// A go names the poll that the crew approved. A challenge alone wouldn't do, since a station that
// keeps answering them would carry its crew's approval into the next poll.
pub fn Board.go(edit self, station: Station, poll: PollId, token: Str, now: MonotonicTime) {
  claim succeeds == (old self).accepts_go(station, poll, token, now)
  claim if succeeds { @has_recent_go(station, now) } else { identical(self, old self) }

  @check_is_current(poll)
  if @phase.has_ended() { fail Refusal.ended }
  if not @ballots[Int(station)].go(token, now, @lifetime()) { fail Refusal.stale }
}

// A hold names no poll, so that a station can stop a pour even if it has lost track of them.
pub fn Board.hold(edit self, station: Station) {
  claim @ballot(station).latest is :hold and @ballot(station).challenges.is_empty()
  claim every now: MonotonicTime { @status(now) is not :ready(_) | :pouring(_) }

  @halt_if_pouring(station, :hold)
  @ballots[Int(station)].hold()
  @start_challenges.withdraw_all()
}

// An abort counts however late it is. One that names another poll may be an old copy, so it doesn't
// end this one.
pub fn Board.abort(edit self, station: Station, poll: PollId) {
  claim succeeds == (poll == old @id and old @pour is not none)
  claim if succeeds and old @phase is not :aborted(_) { @phase == :aborted(station) }
  claim if fails and old @phase is not :aborted(_) { @phase is not :aborted(_) }

  if poll == @previous and @late_abort is none { @late_abort = LateAbort { poll, by: station } }
  @check_is_current(poll)
  if @phase is not :aborted(_) { @phase = :aborted(station) }
}

// Gives the poll a lifetime of its own. That can be done only once, so that no late or repeated
// request changes it.
pub fn Board.set_lifetime(edit self, poll: PollId, lifetime: Lifetime, now: MonotonicTime) {
  claim if @own_lifetime == old @own_lifetime { identical(self, old self) }
  claim if @own_lifetime != old @own_lifetime and (old self).all_approve(now) {
    @phase == (old self).with_lifetime(lifetime).phase_at(now)
  }

  @check_is_current(poll)
  if @phase.has_ended() { fail Refusal.ended }
  if @own_lifetime == lifetime { return }
  if @own_lifetime is not none { fail Refusal.already_set }

  // What has run out stays so. Otherwise ready could come back while a station is silent.
  @notice_lapse(now)
  previous = @lifetime()
  for station in Station.all { @ballots[Int(station)].drop_expired(now, previous) }
  @start_challenges.drop_expired(now, previous)

  @own_lifetime = lifetime
  @notice_lapse(now)  // A shorter lifetime may be a break.
}

// Begins the pour, or resumes a halted one.
pub fn Board.start(edit self, poll: PollId, token: Str, now: MonotonicTime) {
  @check_is_current(poll)
  if @phase.has_ended() { fail Refusal.ended }
  if @phase is :pouring { return }
  if @approval_left(now) is none { fail Refusal.not_ready }
  if not @start_challenges.accepts(token, now, @lifetime()) { fail Refusal.stale }
  @phase = :pouring
}

pub fn Board.finish(edit self, poll: PollId, tag: Text?) {
  @check_is_current(poll)
  if @refuses(:finish(tag), is_too_soon: @phase is :polling) { fail Refusal.not_started }
  if @phase.has_ended() and @phase is not :finished { fail Refusal.ended }
  @phase = :finished
}

pub fn Board.cancel(edit self, poll: PollId) {
  @check_is_current(poll)
  if @phase.has_ended() and @phase is not :canceled { fail Refusal.ended }
  @phase = :canceled
}
