// What `run` tells the prover along the way. These aren't rules, and nothing else relies on them.
part of commands

// What a command can have changed, before its reply is prepared.
spec fn command_changes_little(
  before: Board,
  request: Request,
  now: MonotonicTime,
  after: Board,
) -> Bool {
  leaves_other_ballots = every station: Station {
    if after.id == before.id
        and after.own_lifetime == before.own_lifetime
        and request.sender != :station(station) {
      identical(after.ballot(station), before.ballot(station))
    }
  }

  adds_no_promise = every station: Station {
    after.ballot(station).promised_until
      == if after.id != before.id
          or (request.sender == :station(station) and counts_as_hold(request)) {
            MonotonicTime.distant_past()
          } else {
            before.ballot(station).promised_until
          }
  }

  adds_no_challenge = every station: Station {
    every challenge in after.ballot(station).challenges {
      after.id == before.id and before.ballot(station).challenges.has(challenge)
    }
  }

  revives_no_start = every challenge in after.start_challenges.open {
    if after.own_lifetime != before.own_lifetime { challenge.is_fresh(now, before.lifetime()) }
  }

  leaves_other_ballots
    and adds_no_promise
    and adds_no_challenge
    and revives_no_start
    and approves_only_by_own_go(before, request, after)
    and counts_each_halt_once(before, request, now, after)
}

// What the reply's challenge or promise can add to that.
spec fn reply_adds_little(
  before: Board,
  sender: Sender,
  unused_token: Str,
  now: MonotonicTime,
  given: Text?,
  after: Board,
) -> Bool {
  leaves_votes = every station: Station {
    after.ballot(station).latest == before.ballot(station).latest
  }

  leaves_other_challenges = every station: Station {
    if sender != :station(station) {
      identical(after.ballot(station).challenges, before.ballot(station).challenges)
    }
  }

  adds_only_given_challenge = every station: Station {
    every challenge in after.ballot(station).challenges {
      before.ballot(station).challenges.has(challenge)
        or (sender == :station(station)
          and challenge.token == unused_token
          and challenge.issued == now
          and given == some(challenge.token))
    }
  }

  promises_only_display = every station: Station {
    if sender is not :display {
      after.ballot(station).promised_until == before.ballot(station).promised_until
    }
  }

  dates_new_start_now = every challenge in after.start_challenges.open {
    before.start_challenges.open.has(challenge) or challenge.last_given == now
  }

  leaves_votes
    and leaves_other_challenges
    and adds_only_given_challenge
    and promises_only_display
    and dates_new_start_now
}
