// How a poll is opened, halted and ended.
part of commands

// The phase that a request leaves the board in.
spec fn right_phase(board: Board, request: Request, now: MonotonicTime) -> Phase {
  phase = board.phase_at(now)
  is_ok = right_outcome(board, request, now) is :ok
  match (request.sender, request.command) {
    (:supervisor, some(:open(replaced, _))) if is_ok and replaced == board.id => :polling
    (:supervisor, some(:start(_, _))) if is_ok => :pouring
    (:supervisor, some(:finish(_))) if is_ok => :finished
    (:supervisor, some(:cancel(_))) if is_ok => :canceled
    (:supervisor, some(:lifetime(_, asked))) if is_ok and phase is :pouring =>
      board.with_lifetime(asked).phase_at(now)
    (:station(station), some(:abort(_))) if is_ok and phase is not :aborted(_) => :aborted(station)
    (:station(station), _) if counts_as_hold(request) and phase is :pouring =>
      :halted(station, :hold)
    else => phase
  }
}

// A poll is opened exactly when the supervisor names the current one and no pour is under way, in a
// request that hasn't been refused. It starts out blank.
spec fn opens_only_when_asked(before: Board, request: Request, after: Board) -> Bool {
  if request.sender is :supervisor
      and request.command is some(:open(replaced, pour))
      and replaced == before.id
      and before.phase is not :pouring | :halted(_, _)
      and not came_too_soon(before, request) {
    after.id.number == before.id.number + 1
      and after.pour == pour
      and after.phase is :polling
      and after.is_blank()
  } else {
    after.id == before.id and after.pour == before.pour
  }
}

// Just the requests that get `busy` or `not_started` are remembered, for as long as their poll is
// current.
spec fn remembers_what_came_too_soon(
  before: Board,
  request: Request,
  reply: Reply,
  after: Board,
) -> Bool {
  every other: Request {
    came_too_soon(after, other)
      == (after.id == before.id
        and (came_too_soon(before, other)
          or (other == request and reply.outcome is :refused(:busy | :not_started))))
  }
}

// Each change from pouring to halted is counted once, even if this very request finishes the pour.
spec fn counts_each_halt_once(
  before: Board,
  request: Request,
  now: MonotonicTime,
  after: Board,
) -> Bool {
  if after.id == before.id and after.phase is not :aborted(_) {
    after.halts
      == before.halts
        + if before.phase is :pouring and not is_unbroken(before, request, now) { 1 } else { 0 }
  }
}

// A poll shows as aborted exactly when a station has aborted it, whatever has arrived since. It
// names the station whose abort came first.
spec fn shows_first_abort(before: Board, request: Request, reply: Reply, after: Board) -> Bool {
  aborts_it = request.sender is :station(_)
    and request.command == some(:abort(before.id))
    and before.pour is not none
  is_aborted = aborts_it or (after.id == before.id and before.phase is :aborted(_))
  :aborted(station) = reply.status else return not is_aborted
  is_aborted
    and if before.phase is :aborted(first) {
      station == first
    } else {
      request.sender == :station(station)
    }
}

// The board as time alone leaves it.
fn as_of(take board: Board, now: MonotonicTime) -> Board {
  board.notice_lapse(now)
  board
}

// A display's request changes nothing that time alone hadn't, apart from the promise in its reply.
// Nor does a request that the supervisor is turned down for, apart from the challenge in its reply
// and the record of the refusal.
spec fn changes_nothing_unasked(
  untouched: Board,
  request: Request,
  reply: Reply,
  after: Board,
) -> Bool {
  match request.sender {
    :display => after.is_same_poll_as(untouched)
      and identical(after.start_challenges, untouched.start_challenges)
    :supervisor => reply.outcome is :ok or after.is_same_poll_as(untouched)
    :station(_) => true
  }
}
