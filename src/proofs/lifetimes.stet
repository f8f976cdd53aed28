// The harm that setting a lifetime must never do, stated in the same way as in histories.stet.
part of commands

// A reply about a poll has no lifetime until the supervisor has been answered `ok` for one that
// named that poll. From then on each has that very one, whatever else arrives.
pub fn first_lifetime_stands(
  run_id: Int,
  lifetime: Lifetime,
  poll: PollId,
  history: [Arrival],
) -> Bool fails nothing {
  claim result

  var board = Board.new(run_id, lifetime)
  var first: Lifetime? = none
  for arrival in history {
    invariant if board.id == poll { board.own_lifetime == first }
    invariant first is none or (board.id.run == poll.run and board.id.number >= poll.number)

    reply = play(edit board, arrival)
    if first is none
        and arrival.request.sender is :supervisor
        and arrival.request.command is some(:lifetime(named, asked))
        and named == poll
        and reply.outcome is :ok {
      first = asked
    }

    if reply.poll == poll and reply.lifetime != first { return false }
  }

  true
}

// For as long as an answer lets a display show ready or pouring, no approval behind it runs out,
// whatever lifetime is set. It ends only with its station's hold, or with the next poll.
pub fn answer_is_never_outlived(
  edit board: Board,
  station: Station,
  question: Arrival,
  later: [Arrival],
) -> Bool fails nothing {
  proved require question.request.sender is :display
  proved require every arrival in later {
    not (arrival.request.sender == :station(station) and counts_as_hold(arrival.request))
  }

  claim result

  answer = play(edit board, question)
  :ready(left) | :pouring(left) = answer.status else return true
  var clock = question.now
  for arrival in later {
    invariant board.id == answer.poll
    invariant board.ballot(station).latest is :go(since) and since <= clock
    invariant board.ballot(station).promised_until >= question.now + left

    if arrival.now < clock or arrival.now >= question.now + left { return true }
    clock = arrival.now
    reply = play(edit board, arrival)
    if reply.poll != answer.poll { return true }
    if not reply.standings.has((station, :go)) { return false }
  }

  true
}

// Once a station's go has run out, no poll is ready or pouring until it sends another that counts,
// whatever lifetime is set. It ran out by `moment`, when no request need arrive.
pub fn lapse_is_never_undone(
  edit board: Board,
  station: Station,
  moment: MonotonicTime,
  later: [Arrival],
) -> Bool fails nothing {
  proved require if board.ballot(station).latest is :go(since) {
    moment - since >= board.lifetime() and moment >= board.ballot(station).promised_until
  }

  proved require every arrival in later { arrival.now >= moment }
  claim result

  for arrival in later {
    invariant if board.ballot(station).latest is :go(since) {
      moment - since >= board.lifetime() and moment >= board.ballot(station).promised_until
    }

    reply = play(edit board, arrival)
    if arrival.request.sender == :station(station)
        and arrival.request.command is some(:go(_, _))
        and reply.outcome is :ok {
      return true
    }

    if reply.status is :ready(_) | :pouring(_) { return false }
  }

  true
}
