// What becomes of the stations' votes and challenges.
part of commands

// A go for the open poll does count, if it answers a recent challenge. It's dated from that
// challenge, and uses up every one that's as old, so that neither a copy nor an older go can
// replace it.
spec fn counts_a_good_go(
  before: Board,
  request: Request,
  unused_token: Str,
  now: MonotonicTime,
  after: Board,
) -> Bool {
  if request.sender is :station(station)
      and request.command is some(:go(poll, token))
      and before.accepts_go(station, poll, token, now) {
    after.has_recent_go(station, now)
      and after.ballot(station).latest is :go(since)
      and before.had_issued(station, token, since)
      and every challenge in after.ballot(station).challenges {
        challenge.issued > since or (challenge.token == unused_token and challenge.issued == now)
      }
  }
}

// Whatever counts as a hold always takes ready or pouring away, and leaves no earlier challenge for
// a go to answer.
spec fn counts_a_hold(request: Request, unused_token: Str, reply: Reply, after: Board) -> Bool {
  if request.sender is :station(station) and counts_as_hold(request) {
    reply.status is not :ready(_) | :pouring(_)
      and after.ballot(station).latest is :hold
      and every challenge in after.ballot(station).challenges { challenge.token == unused_token }
  }
}

// A question, a refused go or a forbidden `open` leaves the sender's own vote, and every challenge
// that it could still answer.
spec fn keeps_own_vote_otherwise(
  before: Board,
  request: Request,
  now: MonotonicTime,
  reply: Reply,
  after: Board,
) -> Bool {
  if request.sender is :station(station)
      and not counts_as_hold(request)
      and not (request.command is some(:go(_, _)) and reply.outcome is :ok) {
    after.ballot(station).latest == before.ballot(station).latest
      and every challenge in before.ballot(station).challenges {
        if ballots.is_recent(challenge.issued, now, after.lifetime()) {
          after.ballot(station).challenges.has(challenge)
        }
      }
  }
}

// Within a poll, any request but the one that sets its lifetime leaves every other station's vote
// and challenges as they were.
spec fn leaves_other_votes(
  before: Board,
  request: Request,
  now: MonotonicTime,
  after: Board,
) -> Bool {
  every station: Station {
    if after.id == before.id
        and request.sender != :station(station)
        and lifetime_set_by(before, request, now) is none {
      after.ballot(station).is_same_vote_as(before.ballot(station))
    }
  }
}

// Nothing but a station's own go for this very poll can give it an approval, or renew one. The
// approval dates from a challenge that the station already had.
spec fn approves_only_by_own_go(before: Board, request: Request, after: Board) -> Bool {
  every station: Station {
    if after.ballot(station).latest is :go(since) {
      after.id == before.id
        and (after.ballot(station).latest == before.ballot(station).latest
          or (request.sender == :station(station)
            and request.command is some(:go(poll, token))
            and poll == after.id
            and before.had_issued(station, token, since)))
    }
  }
}

// A challenge is never renewed, brought back, passed to another station or kept for a new poll. A
// new one is the one in the reply.
spec fn renews_no_challenge(
  before: Board,
  request: Request,
  unused_token: Str,
  now: MonotonicTime,
  reply: Reply,
  after: Board,
) -> Bool {
  every station: Station {
    every challenge in after.ballot(station).challenges {
      (after.id == before.id and before.ballot(station).challenges.has(challenge))
        or (request.sender == :station(station)
          and challenge.token == unused_token
          and challenge.issued == now
          and reply.challenge == some(challenge.token))
    }
  }
}
