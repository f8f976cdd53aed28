// What a reply says.
part of commands

// README.md's table of outcomes, for a request that finds the board like this.
spec fn right_outcome(board: Board, request: Request, now: MonotonicTime) -> Outcome {
  command = request.command else return :malformed
  is_allowed = match command {
    :ask => true
    :open(_, _) | :start(_, _) | :finish(_) | :cancel(_) | :lifetime(_, _) =>
      request.sender is :supervisor
    :go(_, _) | :hold | :abort(_) => request.sender is :station(_)
  }

  if not is_allowed { return :forbidden }
  if came_too_soon(board, request) {
    if command is :open(_, _) { return :refused(:busy) }
    if command is :finish(_) { return :refused(:not_started) }
  }

  if command is :open(replaced, pour) {
    if replaced == board.id and board.phase is :pouring | :halted(_, _) { return :refused(:busy) }
    is_repeat =
      replaced.run == board.id.run and replaced.number + 1 == board.id.number and board.pour == pour
    return if replaced == board.id or is_repeat { :ok } else { :refused(:wrong_poll) }
  }

  if command is :go(poll, _)
        | :abort(poll)
        | :start(poll, _)
        | :finish(poll)
        | :cancel(poll)
        | :lifetime(poll, _)
      and (poll != board.id or board.pour is none) {
    return :refused(:wrong_poll)
  }

  match (command, board.phase_at(now)) {
    (:ask | :hold | :abort(_), _) | (:finish(_), :finished) | (:cancel(_), :canceled) => :ok
    (_, :finished | :canceled | :aborted(_)) => :refused(:ended)
    (:go(poll, token), _)
      if request.sender is :station(station) and not board.accepts_go(station, poll, token, now) =>
        :refused(:stale)
    (:start(_, _), :pouring) => :ok
    (:start(_, _), _) if not board.all_approve(now) => :refused(:not_ready)
    (:start(_, token), _) if not board.gave_supervisor(token, now) => :refused(:stale)
    (:finish(_), :polling) => :refused(:not_started)
    (:lifetime(_, asked), _) if board.own_lifetime is some(own) and own != asked =>
      :refused(:already_set)
    else => :ok
  }
}

spec fn reply_tells_how_things_stand(now: MonotonicTime, reply: Reply, after: Board) -> Bool {
  reply.status == after.status(now)
    and reply.poll == after.id
    and reply.pour == after.pour
    and reply.lifetime == after.own_lifetime
    and reply.standings == [
      (:furnace, right_standing(after, :furnace, now)),
      (:mold, right_standing(after, :mold, now)),
      (:crane, right_standing(after, :crane, now)),
    ]
}

spec fn right_standing(board: Board, station: Station, now: MonotonicTime) -> Standing {
  if board.has_recent_go(station, now) { return :go }
  match board.ballot(station).latest {
    :silent => :silent
    :hold => :hold
    :go(_) | :lapsed => :lapsed
  }
}

// While a poll is open, a station gets a challenge that it can answer, and that's under 100 ms
// old. The supervisor gets one while the pour can be started. Nobody gets one at any other time.
spec fn reply_has_right_challenge(
  request: Request,
  now: MonotonicTime,
  reply: Reply,
  after: Board,
) -> Bool {
  if request.sender is :station(station) and after.is_open() {
    reply.challenge is some(token) and any challenge in after.ballot(station).challenges {
      challenge.token == token and 0s <= now - challenge.issued < 100ms
    }
  } else if request.sender is :supervisor
      and reply.status is :ready(_) | :halted(_, _)
      and after.all_approve(now) {
    reply.challenge is some(token) and any challenge in after.start_challenges.open {
      challenge.token == token and challenge.last_given == now
    }
  } else {
    reply.challenge is none
  }
}
