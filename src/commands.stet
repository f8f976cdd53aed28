// Decides who may do what, and carries out each request.
part proofs/histories, proofs/lifetimes, proofs/pours

import ./ballots { Lifetime, Standing }
import ./polls { Board, Phase, PollId, Refusal, Station }
import ./protocol { Outcome, Reply, Request }

// README.md's table of outcomes, for a request that finds the board like this.
spec fn right_outcome(board: Board, request: Request, now: MonotonicTime) -> Outcome {
  command = request.command else return :malformed
  is_allowed = match command {
    :ask => true
    :open(_, _) | :start(_, _) | :finish(_) | :cancel(_) | :lifetime(_, _) =>
      request.sender is :supervisor
    :go(_, _) | :hold | :abort(_) => request.sender is :station(_)
  }

  if not is_allowed { return :forbidden }
  if board.too_soon.has(request) {
    if command is :open(_, _) { return :refused(:busy) }
    if command is :finish(_) { return :refused(:not_started) }
  }

  if command is :open(replaced, pour) {
    if replaced == board.id and board.phase is :pouring | :halted(_, _) { return :refused(:busy) }
    is_repeat =
      replaced.run == board.id.run and replaced.number + 1 == board.id.number and board.pour == pour
    return if replaced == board.id or is_repeat { :ok } else { :refused(:wrong_poll) }
  }

  if command is :go(poll, _)
        | :abort(poll)
        | :start(poll, _)
        | :finish(poll)
        | :cancel(poll)
        | :lifetime(poll, _)
      and (poll != board.id or board.pour is none) {
    return :refused(:wrong_poll)
  }

  match (command, board.phase_at(now)) {
    (:ask | :hold | :abort(_), _) | (:finish(_), :finished) | (:cancel(_), :canceled) => :ok
    (_, :finished | :canceled | :aborted(_)) => :refused(:ended)
    (:go(poll, token), _)
      if request.sender is :station(station) and not board.accepts_go(station, poll, token, now) =>
        :refused(:stale)
    (:start(_, _), :pouring) => :ok
    (:start(_, _), _) if not board.all_approve(now) => :refused(:not_ready)
    (:start(_, token), _) if not board.gave_supervisor(token, now) => :refused(:stale)
    (:finish(_), :polling) => :refused(:not_started)
    (:lifetime(_, asked), _) if board.own_lifetime is some(own) and own != asked =>
      :refused(:already_set)
    else => :ok
  }
}

// The phase that a request leaves the board in.
spec fn right_phase(board: Board, request: Request, now: MonotonicTime) -> Phase {
  phase = board.phase_at(now)
  is_ok = right_outcome(board, request, now) is :ok
  match (request.sender, request.command) {
    (:supervisor, some(:open(replaced, _))) if is_ok and replaced == board.id => :polling
    (:supervisor, some(:start(_, _))) if is_ok => :pouring
    (:supervisor, some(:finish(_))) if is_ok => :finished
    (:supervisor, some(:cancel(_))) if is_ok => :canceled
    (:supervisor, some(:lifetime(_, asked))) if is_ok and phase is :pouring =>
      board.with_lifetime(asked).phase_at(now)
    (:station(station), some(:abort(_))) if is_ok and phase is not :aborted(_) => :aborted(station)
    (:station(station), _) if counts_as_hold(request) and phase is :pouring =>
      :halted(station, :hold)
    else => phase
  }
}

// The lifetime that a request gives to a poll that had none of its own.
spec fn lifetime_set_by(board: Board, request: Request, now: MonotonicTime) -> Lifetime? {
  if request.command is some(:lifetime(_, asked))
      and board.own_lifetime is none
      and right_outcome(board, request, now) is :ok {
    return asked
  }

  none
}

spec fn right_standing(board: Board, station: Station, now: MonotonicTime) -> Standing {
  if board.has_recent_go(station, now) { return :go }
  match board.ballot(station).latest {
    :silent => :silent
    :hold => :hold
    :go(_) | :lapsed => :lapsed
  }
}

// Whether a station that sends this request is put on hold. The command is none just when the
// outcome is `malformed`.
spec fn counts_as_hold(request: Request) -> Bool {
  request.command is none
    or request.command
      is some(:hold | :abort(_) | :start(_, _) | :finish(_) | :cancel(_) | :lifetime(_, _))
}

// The board as time alone leaves it.
fn as_of(take board: Board, now: MonotonicTime) -> Board {
  board.notice_lapse(now)
  board
}

// `unused_token` becomes the sender's next challenge, if it needs a new one.
pub fn run(edit board: Board, request: Request, unused_token: Str, now: MonotonicTime) -> Reply {
  // The reply tells how things stand after the request.
  claim result.status == board.status(now) and result.poll == board.id and result.pour == board.pour
  claim result.outcome == right_outcome(old board, request, now)
  claim board.phase == right_phase(old board, request, now)
  claim result.standings == [
    (:furnace, right_standing(board, :furnace, now)),
    (:mold, right_standing(board, :mold, now)),
    (:crane, right_standing(board, :crane, now)),
  ]

  // While a poll is open, a station gets a challenge that it can answer, and that's under 100 ms
  // old. The supervisor gets one while the pour can be started. Nobody gets one at any other time.
  claim if request.sender is :station(station) and board.is_open() {
    result.challenge is some(token) and any challenge in board.ballot(station).challenges {
      challenge.token == token and 0s <= now - challenge.issued < 100ms
    }
  } else if request.sender is :supervisor
      and result.status is :ready(_) | :halted(_, _)
      and board.all_approve(now) {
    result.challenge is some(token) and any challenge in board.start_challenges.open {
      challenge.token == token and challenge.last_given == now
    }
  } else {
    result.challenge is none
  }

  // A break withdraws all of the supervisor's challenges, even if this very request ends it. The
  // only one that's added or renewed is the one in a reply to the supervisor.
  spec new_lifetime = lifetime_set_by(old board, request, now)
  spec is_unbroken = (old board).all_approve(now)
    and (if new_lifetime is some(own) { (old board).with_lifetime(own).all_approve(now) })
    and not (request.sender is :station(_) and counts_as_hold(request))
  claim every challenge in board.start_challenges.open {
    (is_unbroken and (old board).start_challenges.open.has(challenge))
      or (request.sender is :supervisor
        and result.challenge == some(challenge.token)
        and challenge.last_given == now)
  }

  // That one is new, unless there's been no break since it was issued.
  claim if request.sender is :supervisor and result.challenge is some(token) {
    token == unused_token
      or (is_unbroken
        and any challenge in (old board).start_challenges.open { challenge.token == token })
  }

  // Without a break, none is withdrawn while it's fresh.
  claim every challenge in (old board).start_challenges.open {
    if is_unbroken
        and board.id == old board.id
        and challenge.is_fresh(now, (old board).lifetime())
        and challenge.is_fresh(now, board.lifetime()) {
      board.start_challenges.open.has(challenge)
        or (request.sender is :supervisor and result.challenge == some(challenge.token))
    }
  }

  // Each change from pouring to halted is counted once, even if this very request finishes the
  // pour.
  claim if board.id == old board.id and board.phase is not :aborted(_) {
    board.halts
      == old board.halts + if old board.phase is :pouring and not is_unbroken { 1 } else { 0 }
  }

  // A poll's lifetime is set exactly when the supervisor's command for that gets `ok`, and a new
  // poll has none. Each reply gives the one that's set.
  claim result.lifetime == board.own_lifetime
  claim if request.sender is :supervisor
      and request.command is some(:lifetime(_, asked))
      and result.outcome is :ok {
    board.own_lifetime == asked
  } else if board.id == old board.id {
    board.own_lifetime == old board.own_lifetime
  } else {
    board.own_lifetime is none
  }

  // Setting it keeps just the gos and challenges that hadn't run out, with their dates.
  claim every station: Station {
    if new_lifetime is not none {
      if (old board).ballot(station).latest is :go(_)
          and not (old board).has_recent_go(station, now) {
        board.ballot(station).latest is :lapsed
      } else {
        board.ballot(station).latest == (old board).ballot(station).latest
      }
    }
  }

  claim every station: Station {
    every challenge in (old board).ballot(station).challenges {
      if new_lifetime is not none {
        board.ballot(station).challenges.has(challenge)
          == ballots.is_recent(challenge.issued, now, (old board).lifetime())
      }
    }
  }

  claim every challenge in board.start_challenges.open {
    if new_lifetime is not none { challenge.is_fresh(now, (old board).lifetime()) }
  }

  // An approval is promised for just as long as a display has been told, until its station holds.
  claim every station: Station {
    board.ballot(station).promised_until
      == if board.id != old board.id
          or (request.sender == :station(station) and counts_as_hold(request)) {
            MonotonicTime.distant_past()
          } else if request.sender is :display and result.status is :ready(left) | :pouring(left) {
            max((old board).ballot(station).promised_until, now + left)
          } else {
            (old board).ballot(station).promised_until
          }
  }

  // No reply outlasts a go's lifetime, unless an earlier one to a display already did.
  claim every station: Station {
    if result.status is :ready(left) | :pouring(left) {
      board.ballot(station).latest is :go(since)
        and (left <= board.lifetime() - (now - since)
          or left <= (old board).ballot(station).promised_until - now)
    }
  }

  // Only the supervisor can open a poll.
  claim if request.sender is not :supervisor { board.id == old board.id }

  // Apart from that promise, a display's request changes nothing that time alone hadn't. Nor does a
  // request that the supervisor is turned down for, apart from the challenge in its reply and the
  // record of the refusal.
  claim if request.sender is :display {
    board.is_same_poll_as(as_of(old board, now))
      and identical(board.start_challenges, as_of(old board, now).start_challenges)
  }

  claim if request.sender is :supervisor and result.outcome is not :ok {
    board.is_same_poll_as(as_of(old board, now))
  }

  // Just the requests that get `busy` or `not_started` are remembered, for as long as their poll is
  // current.
  claim every other: Request {
    board.too_soon.has(other)
      == (board.id == old board.id
        and ((old board).too_soon.has(other)
          or (other == request and result.outcome is :refused(:busy | :not_started))))
  }

  // A poll is opened exactly when the supervisor names the current one and no pour is under way, in
  // a request that hasn't been refused. It starts out blank.
  claim if request.sender is :supervisor
      and request.command is some(:open(replaced, pour))
      and replaced == old board.id
      and old board.phase is not :pouring | :halted(_, _)
      and not (old board).too_soon.has(request) {
    board.id.number == old board.id.number + 1
      and board.pour == pour
      and board.phase is :polling
      and board.is_blank()
  } else {
    board.id == old board.id and board.pour == old board.pour
  }

  // Within a poll, any request but the one that sets its lifetime leaves every other station's vote
  // and challenges as they were.
  claim every station: Station {
    if board.id == old board.id and request.sender != :station(station) and new_lifetime is none {
      board.ballot(station).is_same_vote_as((old board).ballot(station))
    }
  }

  // A question, a refused go or a forbidden `open` leaves the sender's own vote too, and every
  // challenge that it could still answer.
  claim if request.sender is :station(station)
      and not counts_as_hold(request)
      and not (request.command is some(:go(_, _)) and result.outcome is :ok) {
    board.ballot(station).latest == (old board).ballot(station).latest
      and every challenge in (old board).ballot(station).challenges {
        if ballots.is_recent(challenge.issued, now, board.lifetime()) {
          board.ballot(station).challenges.has(challenge)
        }
      }
  }

  // Nothing but a station's own go for this very poll can give it an approval, or renew one. The
  // approval dates from a challenge that the station already had.
  claim every station: Station {
    if board.ballot(station).latest is :go(since) {
      board.id == old board.id
        and (board.ballot(station).latest == (old board).ballot(station).latest
          or (request.sender == :station(station)
            and request.command is some(:go(poll, token))
            and poll == board.id
            and (old board).had_issued(station, token, since)))
    }
  }

  // A challenge is never renewed, brought back, passed to another station or kept for a new poll.
  // A new one is the one in the reply.
  claim every station: Station {
    every challenge in board.ballot(station).challenges {
      (board.id == old board.id and (old board).ballot(station).challenges.has(challenge))
        or (request.sender == :station(station)
          and challenge.token == unused_token
          and challenge.issued == now
          and result.challenge == some(challenge.token))
    }
  }

  // A go for the open poll does count, if it answers a recent challenge.
  claim if request.sender is :station(station)
      and request.command is some(:go(poll, token))
      and (old board).accepts_go(station, poll, token, now) {
    board.has_recent_go(station, now)
  }

  // It's dated from that challenge, and uses up every one that's as old, so that neither a copy nor
  // an older go can replace it.
  claim if request.sender is :station(station)
      and request.command is some(:go(poll, token))
      and (old board).accepts_go(station, poll, token, now) {
    board.ballot(station).latest is :go(since)
      and (old board).had_issued(station, token, since)
      and every challenge in board.ballot(station).challenges {
        challenge.issued > since or (challenge.token == unused_token and challenge.issued == now)
      }
  }

  // Whatever counts as a hold always takes ready or pouring away, and leaves no earlier
  // challenge for a go to answer.
  claim if request.sender is :station(station) and counts_as_hold(request) {
    result.status is not :ready(_) | :pouring(_)
      and board.ballot(station).latest is :hold
      and every challenge in board.ballot(station).challenges { challenge.token == unused_token }
  }

  // A poll shows as aborted exactly when a station has aborted it, whatever has arrived since.
  spec aborts_it = request.sender is :station(_)
    and request.command == some(:abort(old board.id))
    and old board.pour is not none
  claim (result.status is :aborted(_))
    == (aborts_it or (board.id == old board.id and old board.phase is :aborted(_)))

  // It names the station whose abort came first.
  claim if result.status is :aborted(station) {
    if old board.phase is :aborted(first) {
      station == first
    } else {
      request.sender == :station(station)
    }
  }

  board.notice_lapse(now)
  outcome = apply(edit board, request, now) catch refusal { :refused(refusal) }
  if outcome is :refused(:busy | :not_started) { board.remember_too_soon(request) }

  // These steps tell the prover what the command has changed.
  prove every station: Station {
    if board.id == old board.id
        and board.own_lifetime == old board.own_lifetime
        and request.sender != :station(station) {
      identical(board.ballot(station), (old board).ballot(station))
    }
  }

  prove every station: Station {
    board.ballot(station).promised_until
      == if board.id != old board.id
          or (request.sender == :station(station) and counts_as_hold(request)) {
            MonotonicTime.distant_past()
          } else {
            (old board).ballot(station).promised_until
          }
  }

  prove every station: Station {
    every challenge in board.ballot(station).challenges {
      board.id == old board.id and (old board).ballot(station).challenges.has(challenge)
    }
  }

  prove every station: Station {
    if board.ballot(station).latest is :go(since) {
      board.id == old board.id
        and (board.ballot(station).latest == (old board).ballot(station).latest
          or (request.sender == :station(station)
            and request.command is some(:go(poll, token))
            and poll == board.id
            and (old board).had_issued(station, token, since)))
    }
  }

  prove every kept in board.start_challenges.open {
    if new_lifetime is not none { kept.is_fresh(now, (old board).lifetime()) }
  }

  spec applied = board
  challenge = match request.sender {
    :station(station) => board.issue_challenge(station, unused_token, now)
    :supervisor => board.issue_start_challenge(unused_token, now)
    :display => {
      board.promise_display(now)
      none
    }
  }

  // These tell it how little a new challenge or a promise adds to that.
  prove every station: Station {
    board.ballot(station).latest == applied.ballot(station).latest
  }

  prove every station: Station {
    if request.sender != :station(station) {
      identical(board.ballot(station).challenges, applied.ballot(station).challenges)
    }
  }

  prove every station: Station {
    every kept in board.ballot(station).challenges {
      applied.ballot(station).challenges.has(kept)
        or (request.sender == :station(station)
          and kept.token == unused_token
          and kept.issued == now
          and challenge == some(kept.token))
    }
  }

  prove every station: Station {
    if request.sender is not :display {
      board.ballot(station).promised_until == applied.ballot(station).promised_until
    }
  }

  prove every kept in board.start_challenges.open {
    applied.start_challenges.open.has(kept) or kept.last_given == now
  }

  Reply {
    outcome,
    poll: board.id,
    pour: board.pour,
    lifetime: board.own_lifetime,
    status: board.status(now),
    standings: Station.all.map(
      station => (station, board.ballot(station).standing(now, board.lifetime()))
    ),
    challenge,
  }
}

fn apply(edit board: Board, request: Request, now: MonotonicTime) -> Outcome {
  command = request.command else {
    // The crew may have been trying to stop the pour, so their last go can't stand.
    if request.sender is :station(station) { board.hold(station) }
    return :malformed
  }

  match (request.sender, command) {
    (_, :ask) => {}
    (:supervisor, :open(_, _)) if board.too_soon.has(request) => fail Refusal.busy
    (:supervisor, :finish(_)) if board.too_soon.has(request) => fail Refusal.not_started
    (:supervisor, :open(replaced, pour)) => board.open(replaced, pour)
    (:station(station), :go(poll, token)) => board.go(station, poll, token, now)
    (:station(station), :hold) => board.hold(station)
    (:station(station), :abort(poll)) => board.abort(station, poll)
    (:supervisor, :start(poll, token)) => board.start(poll, token, now)
    (:supervisor, :finish(poll)) => board.finish(poll)
    (:supervisor, :cancel(poll)) => board.cancel(poll)
    (:supervisor, :lifetime(poll, lifetime)) => board.set_lifetime(poll, lifetime, now)
    (:station(station), :start(_, _) | :finish(_) | :cancel(_) | :lifetime(_, _)) => {
      board.hold(station)  // It's no go, and the crew may want the pour stopped.
      return :forbidden
    }
    else => return :forbidden
  }

  :ok
}
