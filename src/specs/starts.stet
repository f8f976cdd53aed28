// What becomes of the supervisor's challenges.
part of commands

// A break withdraws all of them, even if this very request ends it. The only one that's added or
// renewed is the one in a reply to the supervisor.
spec fn break_withdraws_start_challenges(
  before: Board,
  request: Request,
  now: MonotonicTime,
  reply: Reply,
  after: Board,
) -> Bool {
  every challenge in after.start_challenges.open {
    (is_unbroken(before, request, now) and before.start_challenges.open.has(challenge))
      or (request.sender is :supervisor
        and reply.challenge == some(challenge.token)
        and challenge.last_given == now)
  }
}

// The one in the reply is new, unless there's been no break since it was issued.
spec fn start_challenge_is_since_break(
  before: Board,
  request: Request,
  unused_token: Str,
  now: MonotonicTime,
  reply: Reply,
) -> Bool {
  if request.sender is :supervisor and reply.challenge is some(token) {
    token == unused_token
      or (is_unbroken(before, request, now)
        and any challenge in before.start_challenges.open { challenge.token == token })
  }
}

// Without a break, none is withdrawn while it's fresh.
spec fn keeps_fresh_start_challenges(
  before: Board,
  request: Request,
  now: MonotonicTime,
  reply: Reply,
  after: Board,
) -> Bool {
  every challenge in before.start_challenges.open {
    if is_unbroken(before, request, now)
        and after.id == before.id
        and challenge.is_fresh(now, before.lifetime())
        and challenge.is_fresh(now, after.lifetime()) {
      after.start_challenges.open.has(challenge)
        or (request.sender is :supervisor and reply.challenge == some(challenge.token))
    }
  }
}
