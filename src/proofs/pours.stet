// The harm that must never come to a pour, stated in the same way as in histories.stet.
part of commands

// After a break, no poll is pouring until the supervisor sends a start with a challenge that was
// first issued after it. The break is at `moment`, when no request need arrive.
pub fn break_ends_pouring(
  edit board: Board,
  station: Station,
  moment: MonotonicTime,
  later: [Arrival],
) -> Bool fails nothing {
  proved require if board.ballot(station).latest is :go(since) {
    moment - since >= board.lifetime() and moment >= board.ballot(station).promised_until
  }

  proved require every arrival in later { arrival.now >= moment }
  claim result

  var issued = Set<Text>()
  for index, arrival in later {
    invariant if index == 0 {
      identical(board, old board)
    } else {
      board.phase is not :pouring
        and every challenge in board.start_challenges.open { issued.has(challenge.token) }
    }

    is_supervisor = arrival.request.sender is :supervisor
    if is_supervisor and arrival.request.command is some(:start(_, token)) and issued.has(token) {
      return true
    }

    // The first request finds the break, and so withdraws every earlier challenge.
    prove if index == 0 { not board.all_approve(arrival.now) } by { cases station }
    reply = play(edit board, arrival)
    if reply.status is :pouring(_) { return false }
    if is_supervisor and reply.challenge == some(arrival.unused_token) {
      issued.add(arrival.unused_token)
    }
  }

  true
}

// A start never begins or resumes a pour once 2 seconds have passed since the supervisor was last
// given its challenge, whatever the lifetime is or becomes.
pub fn late_start_never_pours(
  run_id: Int,
  lifetime: Lifetime,
  token: Text,
  history: [Arrival],
) -> Bool fails nothing {
  claim result

  var board = Board.new(run_id, lifetime)
  var given = MonotonicTime.distant_past()
  for arrival in history {
    invariant every challenge in board.start_challenges.open {
      if challenge.token == token { challenge.last_given <= given }
    }

    was_pouring = board.phase is :pouring
    reply = play(edit board, arrival)
    is_late = arrival.request.command is some(:start(_, quoted))
      and quoted == token
      and arrival.now - given >= 2s
    if is_late and not was_pouring and reply.status is :pouring(_) { return false }
    if arrival.request.sender is :supervisor and reply.challenge == some(token) {
      given = max(given, arrival.now)
    }
  }

  true
}

// Once a reply has said that a poll is halted, each later one gives the same station and cause,
// until the supervisor starts it or the poll ends.
pub fn halt_lasts(edit board: Board, first: Arrival, later: [Arrival]) -> Bool fails nothing {
  claim result

  answer = play(edit board, first)
  :halted(station, cause) = answer.status else return true
  for arrival in later {
    invariant board.id == answer.poll and board.phase == :halted(station, cause)

    reply = play(edit board, arrival)
    if reply.poll != answer.poll { return false }
    if reply.status is :finished(_) | :canceled | :aborted(_) { return true }
    if arrival.request.sender is :supervisor
        and arrival.request.command is some(:start(_, _))
        and reply.outcome is :ok {
      return true
    }

    if reply.status != answer.status { return false }
  }

  true
}

// Once a reply has said that a poll is pouring, none says that it's ready or waiting.
pub fn start_is_final(edit board: Board, first: Arrival, later: [Arrival]) -> Bool fails nothing {
  claim result

  answer = play(edit board, first)
  if answer.status is not :pouring(_) { return true }
  for arrival in later {
    invariant board.id.number > answer.poll.number
      or (board.id == answer.poll and board.phase is not :polling)

    reply = play(edit board, arrival)
    if reply.poll == answer.poll and reply.status is :ready(_) | :waiting { return false }
  }

  true
}

// Once a reply has said that a poll is finished, canceled or aborted, each later reply about it
// says the same or that it's aborted, and has no challenge.
pub fn end_is_final(edit board: Board, first: Arrival, later: [Arrival]) -> Bool fails nothing {
  claim result

  answer = play(edit board, first)
  if answer.status is not :finished(_) | :canceled | :aborted(_) { return true }
  for arrival in later {
    invariant board.id.number > answer.poll.number
      or (board.id == answer.poll
        and (board.phase is :aborted(_)
          or (board.phase is :canceled and answer.status is :canceled)
          or (board.phase is :finished and answer.status == :finished(board.halts))))

    reply = play(edit board, arrival)
    if reply.poll != answer.poll { continue }
    if reply.challenge is not none { return false }
    if reply.status != answer.status and reply.status is not :aborted(_) { return false }
  }

  true
}

// Once a request has got `not_started` or `busy`, no copy of it ever takes effect, however many
// others are refused. It gets that same outcome for as long as its poll is current.
pub fn refusal_stands(edit board: Board, first: Arrival, later: [Arrival]) -> Bool fails nothing {
  claim result

  answer = play(edit board, first)
  if answer.outcome is not :refused(:not_started | :busy) { return true }

  // The request names the poll that refused it, so it can't act on a later one.
  prove if answer.outcome is :refused(:busy) {
    first.request.command is some(:open(replaced, _)) and replaced == answer.poll
  } else {
    first.request.command == some(:finish(answer.poll))
  }

  for arrival in later {
    invariant board.id.number > answer.poll.number
      or (board.id == answer.poll and came_too_soon(board, first.request))

    poll = board.id
    phase = board.phase_at(arrival.now)
    reply = play(edit board, arrival)
    if arrival.request != first.request { continue }
    if board.id != poll or board.phase != phase { return false }
    if poll == answer.poll and reply.outcome != answer.outcome { return false }
  }

  true
}

// A poll is never pouring, finished or canceled unless the supervisor has sent that very command
// and named the poll in it, whatever the others send.
pub fn only_supervisor_runs_a_pour(
  run_id: Int,
  lifetime: Lifetime,
  poll: PollId,
  history: [Arrival],
) -> Bool fails nothing {
  claim result

  var board = Board.new(run_id, lifetime)
  var sent_start = false, sent_finish = false, sent_cancel = false
  for arrival in history {
    invariant if board.id == poll {
      (sent_start or board.phase is not :pouring)
        and (sent_finish or board.phase is not :finished)
        and (sent_cancel or board.phase is not :canceled)
    }

    if arrival.request.sender is :supervisor and arrival.request.command is some(command) {
      if command is :start(named, _) and named == poll { sent_start = true }
      if command == :finish(poll) { sent_finish = true }
      if command == :cancel(poll) { sent_cancel = true }
    }

    reply = play(edit board, arrival)
    if reply.poll != poll { continue }
    if reply.status is :pouring(_) and not sent_start { return false }
    if reply.status is :finished(_) and not sent_finish { return false }
    if reply.status is :canceled and not sent_cancel { return false }
  }

  true
}
