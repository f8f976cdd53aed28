// The harm that must never happen, over any number of requests in any order.
//
// Each function plays a history through `run`, looks at the replies, and returns false if the harm
// came about. Its claim is that it never does. The server doesn't call these.
part of commands

// A request, with the token and the time that the server had for it.
pub data Arrival { request: Request, unused_token: Text, now: MonotonicTime }

fn play(edit board: Board, arrival: Arrival) -> Reply {
  run(edit board, arrival.request, arrival.unused_token, arrival.now)
}

// Whether the station has been cut off, so that all that can still arrive from it was sent while it
// knew only these tokens. The server's new tokens aren't among them.
spec fn knows_only(station: Station, known: [Text], arrival: Arrival) -> Bool {
  not known.has(arrival.unused_token)
    and if arrival.request.sender == :station(station)
        and arrival.request.command is some(:go(_, token)) {
          known.has(token)
        }
}

// Once a request that counts as a station's hold has arrived, nothing that the station sent earlier
// makes any poll ready or pouring.
pub fn hold_is_never_overridden(
  edit board: Board,
  station: Station,
  known: [Text],
  hold: Arrival,
  later: [Arrival],
) -> Bool fails nothing {
  proved require hold.request.sender == :station(station) and counts_as_hold(hold.request)
  proved require not known.has(hold.unused_token)
  proved require every arrival in later { knows_only(station, known, arrival) }
  claim result

  _ = play(edit board, hold)
  for arrival in later {
    invariant board.ballot(station).latest is not :go(_)
    invariant every challenge in board.ballot(station).challenges { not known.has(challenge.token) }

    if play(edit board, arrival).status is :ready(_) | :pouring(_) { return false }
  }

  true
}

// Whichever replies a display gets or misses, none lets it show ready or pouring more than 2
// seconds after a station's hold or abort has arrived, unless that station approves again.
pub fn stop_shows_within_2s(
  edit board: Board,
  station: Station,
  known: [Text],
  earlier: [Arrival],
  stop: Arrival,
  later: [Arrival],
) -> Bool fails nothing {
  proved require every arrival in earlier { arrival.now <= stop.now }
  proved require stop.request.sender == :station(station) and counts_as_hold(stop.request)
  proved require not known.has(stop.unused_token)
  proved require every arrival in later { knows_only(station, known, arrival) }
  claim result

  for arrival in earlier {
    if play(edit board, arrival).status is :ready(left) | :pouring(left)
        and left - (stop.now - arrival.now) > 2s {
      return false
    }
  }

  hold_is_never_overridden(edit board, station, known, stop, later)
}

// Once a station has been answered `malformed`, no poll is ready or pouring until it sends a go
// with a challenge that it was given in that reply or a later one.
pub fn malformed_ends_ready(
  edit board: Board,
  station: Station,
  first: Arrival,
  later: [Arrival],
) -> Bool fails nothing {
  proved require first.request.sender == :station(station)
  claim result

  answer = play(edit board, first)
  if answer.outcome is not :malformed { return true }
  if answer.status is :ready(_) | :pouring(_) { return false }
  var given = Set<Text>()
  if answer.challenge is some(token) { given.add(token) }
  for arrival in later {
    invariant board.ballot(station).latest is not :go(_)
    invariant every challenge in board.ballot(station).challenges { given.has(challenge.token) }

    is_own = arrival.request.sender == :station(station)
    if is_own and arrival.request.command is some(:go(_, token)) and given.has(token) {
      return true
    }

    reply = play(edit board, arrival)
    if reply.status is :ready(_) | :pouring(_) { return false }
    if is_own and reply.challenge is some(token) { given.add(token) }
  }

  true
}

// A station's malformed request leaves the board just as its hold would have, so nothing that comes
// later can tell them apart. Their replies differ only in the outcome.
pub fn malformed_is_a_hold(edit board: Board, arrival: Arrival) -> ProofOnly<Bool> fails nothing {
  proved require arrival.request.sender is :station(_) and arrival.request.command is none
  claim result

  var held = copy board
  hold = Request { ..arrival.request, command: :hold }
  hold_reply = run(edit held, hold, arrival.unused_token, arrival.now)
  reply = play(edit board, arrival)
  proof_only(identical(board, held) and reply == Reply { ..hold_reply, outcome: :malformed })
}

// If a station falls silent, no reply lets a display show ready or pouring for more than a lifetime
// after that, however its gos are delayed or repeated. Each of them quotes a token from before
// then. The lifetime is the one in the reply, or else the server's. If it has been shortened, a
// reply may also go as far as one that a display had under the server's.
pub fn silence_ends_ready(
  run_id: Int,
  lifetime: Lifetime,
  station: Station,
  silent_since: MonotonicTime,
  quoted: [Text],
  history: [Arrival],
) -> Bool fails nothing {
  proved require every arrival in history {
    if arrival.now > silent_since { not quoted.has(arrival.unused_token) }
  }

  proved require every arrival in history {
    if arrival.request.sender == :station(station)
        and arrival.request.command is some(:go(_, token)) {
      quoted.has(token)
    }
  }

  claim result

  var board = Board.new(run_id, lifetime)
  var told_until = MonotonicTime.distant_past()
  for arrival in history {
    invariant told_until - silent_since <= lifetime
    invariant board.ballot(station).promised_until <= told_until
      or (board.own_lifetime is some(own)
        and board.ballot(station).promised_until - silent_since <= own)
    invariant if board.ballot(station).latest is :go(since) { since <= silent_since }
    invariant every challenge in board.ballot(station).challenges {
      if quoted.has(challenge.token) { challenge.issued <= silent_since }
    }

    spec promised = board.ballot(station).promised_until
    reply = play(edit board, arrival)
    if reply.status is :ready(left) | :pouring(left) {
      // The reply rests on a go from before the silence, or on what a display was promised.
      prove board.ballot(station).latest is :go(since) and since <= silent_since
      prove arrival.now - silent_since <= board.lifetime() - left or left <= promised - arrival.now
      prove promised <= told_until
        or (reply.lifetime is some(own) and promised - silent_since <= own)
      prove board.lifetime() == (reply.lifetime else lifetime)
      if reply.lifetime is some(own) {
        if arrival.now - silent_since > own - left and left > told_until - arrival.now {
          return false
        }
      } else {
        if arrival.now - silent_since > lifetime - left { return false }
        if arrival.request.sender is :display { told_until = max(told_until, arrival.now + left) }
      }
    }
  }

  true
}

// While the clock doesn't go backward, a station's approval is never replaced by an older one.
pub fn go_is_never_replaced_by_older(
  run_id: Int,
  lifetime: Lifetime,
  station: Station,
  history: [Arrival],
) -> Bool fails nothing {
  claim result

  var board = Board.new(run_id, lifetime)
  var clock = MonotonicTime.distant_past(), newest = MonotonicTime.distant_past()
  for arrival in history {
    invariant newest <= clock
    invariant if board.ballot(station).latest is :go(since) { since == newest }
    invariant every challenge in board.ballot(station).challenges {
      newest <= challenge.issued <= clock
    }

    if arrival.now < clock { return true }
    clock = arrival.now
    _ = play(edit board, arrival)
    if board.ballot(station).latest is :go(since) {
      if since < newest { return false }
      newest = since
    }
  }

  true
}

// After an abort, every reply about that poll says so.
pub fn abort_is_final(edit board: Board, abort: Arrival, later: [Arrival]) -> Bool fails nothing {
  proved require board.pour is not none
  proved require abort.request.sender is :station(_)
    and abort.request.command == some(:abort(board.id))
  claim result

  poll = board.id
  _ = play(edit board, abort)
  for arrival in later {
    invariant board.id.number > poll.number or (board.id == poll and board.phase is :aborted(_))

    reply = play(edit board, arrival)
    if reply.poll == poll and reply.status is not :aborted(_) { return false }
  }

  true
}

// A poll is never ready or pouring unless the station itself has sent a go that names it, whatever
// it sent for other polls and whatever the others send.
pub fn only_own_go_approves(
  run_id: Int,
  lifetime: Lifetime,
  station: Station,
  poll: PollId,
  history: [Arrival],
) -> Bool fails nothing {
  proved require every arrival in history {
    if arrival.request.sender == :station(station)
        and arrival.request.command is some(:go(named, _)) {
      named != poll
    }
  }

  claim result

  var board = Board.new(run_id, lifetime)
  for arrival in history {
    invariant board.id != poll or board.ballot(station).latest is not :go(_)

    reply = play(edit board, arrival)
    if reply.poll == poll and reply.status is :ready(_) | :pouring(_) { return false }
  }

  true
}
