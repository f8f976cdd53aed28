// How a poll's own lifetime is set, and what displays are promised.
part of commands

// A poll's lifetime is set exactly when the supervisor's command for that gets `ok`, and a new poll
// has none.
spec fn sets_lifetime_only_when_asked(
  before: Board,
  request: Request,
  reply: Reply,
  after: Board,
) -> Bool {
  if request.sender is :supervisor
      and request.command is some(:lifetime(_, asked))
      and reply.outcome is :ok {
    after.own_lifetime == asked
  } else if after.id == before.id {
    after.own_lifetime == before.own_lifetime
  } else {
    after.own_lifetime is none
  }
}

// Setting it keeps just the gos and challenges that hadn't run out, with their dates.
spec fn new_lifetime_revives_nothing(
  before: Board,
  request: Request,
  now: MonotonicTime,
  after: Board,
) -> Bool {
  if lifetime_set_by(before, request, now) is none { return true }
  revives_no_go = every station: Station {
    if before.ballot(station).latest is :go(_) and not before.has_recent_go(station, now) {
      after.ballot(station).latest is :lapsed
    } else {
      after.ballot(station).latest == before.ballot(station).latest
    }
  }

  revives_no_challenge = every station: Station {
    every challenge in before.ballot(station).challenges {
      after.ballot(station).challenges.has(challenge)
        == ballots.is_recent(challenge.issued, now, before.lifetime())
    }
  }

  revives_no_start = every challenge in after.start_challenges.open {
    challenge.is_fresh(now, before.lifetime())
  }

  revives_no_go and revives_no_challenge and revives_no_start
}

// An approval is promised for just as long as a display has been told, until its station holds.
spec fn promises_what_display_is_told(
  before: Board,
  request: Request,
  now: MonotonicTime,
  reply: Reply,
  after: Board,
) -> Bool {
  every station: Station {
    after.ballot(station).promised_until
      == if after.id != before.id
          or (request.sender == :station(station) and counts_as_hold(request)) {
            MonotonicTime.distant_past()
          } else if request.sender is :display and reply.status is :ready(left) | :pouring(left) {
            max(before.ballot(station).promised_until, now + left)
          } else {
            before.ballot(station).promised_until
          }
  }
}

// No reply outlasts a go's lifetime, unless an earlier one to a display already did.
spec fn reply_outlasts_no_go(
  before: Board,
  now: MonotonicTime,
  reply: Reply,
  after: Board,
) -> Bool {
  every station: Station {
    if reply.status is :ready(left) | :pouring(left) {
      after.ballot(station).latest is :go(since)
        and (left <= after.lifetime() - (now - since)
          or left <= before.ballot(station).promised_until - now)
    }
  }
}
