// What `run` is proved to do is written in this folder, with a file for each subject. The server
// calls none of it. These are the terms that the subjects share.
part of commands

// Whether a station that sends this request is put on hold. The command is none just when the
// outcome is `malformed`.
spec fn counts_as_hold(request: Request) -> Bool {
  request.command is none
    or request.command
      is some(:hold | :abort(_) | :start(_, _) | :finish(_) | :cancel(_) | :lifetime(_, _))
}

// Whether the board remembers that this very request got `busy` or `not_started`.
spec fn came_too_soon(board: Board, request: Request) -> Bool {
  request.sender is :supervisor and match request.command {
    some(:open(poll, pour)) => poll == board.id and board.too_soon.has(:open(request.tag, pour))
    some(:finish(poll)) => poll == board.id and board.too_soon.has(:finish(request.tag))
    else => false
  }
}

// The lifetime that the request gives to a poll that had none of its own.
spec fn lifetime_set_by(before: Board, request: Request, now: MonotonicTime) -> Lifetime? {
  if request.command is some(:lifetime(_, asked))
      and before.own_lifetime is none
      and right_outcome(before, request, now) is :ok {
    return asked
  }

  none
}

// Whether the request neither finds a break nor causes one.
spec fn is_unbroken(before: Board, request: Request, now: MonotonicTime) -> Bool {
  before.all_approve(now)
    and (if lifetime_set_by(before, request, now) is some(own) {
      before.with_lifetime(own).all_approve(now)
    })
    and not (request.sender is :station(_) and counts_as_hold(request))
}
