// These tests need exact times, which the scenes in main.tests can't give.

fn at(time: Duration) -> MonotonicTime { MonotonicTime.distant_past() + time }

fn Board.approve_at(edit self, time: Duration, station: Station) {
  @notice_lapse(at(time))
  token = @issue_challenge(station, "{time}", at(time)) else panic("the poll isn't open")
  @go(station, @id, token, at(time))
}

fn Board.start_challenge_at(edit self, time: Duration) -> Text {
  @issue_start_challenge("{time}", at(time)) else panic("the pour can't be started")
}

// Returns a board whose stations approved at these times.
fn ready_board(times: [Duration; 3], lifetime: Lifetime = 2s) -> Board {
  var board = Board.new(1, lifetime)
  board.open(board.id, "heat-42", tag: "t1")
  for station in Station.all { board.approve_at(times[Int(station)], station) }

  board
}

// The pour starts at 1s.
fn pouring_board(times: [Duration; 3]) -> Board {
  var board = ready_board(times)
  token = board.start_challenge_at(1s)
  board.start(board.id, token, at(1s))
  board
}

test "pouring lasts just as long as the oldest approval" {
  board = pouring_board([900ms, 300ms, 600ms])
  expect board.status(at(1s)) == :pouring(1300ms)
  expect board.status(at(2300ms - 1us)) == :pouring(1us)
  expect board.status(at(2300ms)) == :halted(:mold, :lapsed)
}

test "a halt names the first station to lapse, and in a tie the first in order" {
  now = at(each(2s, 1h))
  expect pouring_board([2us, 1us, 0s]).status(now) == :halted(:crane, :lapsed)
  expect pouring_board([1us, 0s, 0s]).status(now) == :halted(:mold, :lapsed)
  expect pouring_board([0s, 1us, 0s]).status(now) == :halted(:furnace, :lapsed)
  expect pouring_board([0s, 0s, 0s]).status(now) == :halted(:furnace, :lapsed)
}

test "a go that runs out just as a hold arrives is the cause of the halt" {
  var board = pouring_board([1s, 1s, 0s])
  board.notice_lapse(at(2s))
  board.hold(:furnace)
  expect board.status(at(2s)) == :halted(:crane, :lapsed) and board.halts == 1
}

test "a lapse doesn't change a halt that a hold began" {
  var board = pouring_board([0s, 0s, 0s])
  board.hold(:crane)
  board.notice_lapse(at(1h))
  expect board.status(at(1h)) == :halted(:crane, :hold) and board.halts == 1
}

test "the shortest lapse before the first start withdraws the supervisor's challenge" {
  var board = ready_board([1s, 0s, 1s])
  token = board.start_challenge_at(1s)
  var renewed_in_time = copy board
  renewed_in_time.approve_at(2s - 1us, :mold)
  renewed_in_time.start(board.id, token, at(2s))

  board.approve_at(2s, :mold)
  expect board.start(board.id, token, at(2s)) fails Refusal.stale
  expect board.status(at(2s)) == :ready(1s) and board.halts == 0
}

test "a longer lifetime extends a go up to its last microsecond, and no later" {
  var board = ready_board([0s, 1us, 1s])
  board.set_lifetime(board.id, 5s, at(2s))
  expect board.ballot(:furnace).approval_left(at(2s), 5s) is none
  expect board.ballot(:mold).approval_left(at(5s), 5s) == 1us
}

test "a longer lifetime extends only the challenges that haven't run out" {
  var board = ready_board([0s, 0s, 0s])
  expired_start = board.start_challenge_at(0s)
  open_start = board.start_challenge_at(1s)
  for station in Station.all { board.approve_at(1s, station) }

  open_go = board.issue_challenge(:mold, "late", at(1500ms)) else panic("the poll isn't open")
  board.set_lifetime(board.id, 5s, at(2s))
  expect board.start(board.id, expired_start, at(2s)) fails Refusal.stale
  board.start(board.id, open_start, at(3s - 1us))
  board.go(:mold, board.id, open_go, at(5s))
  expect board.status(at(5s)) == :pouring(1s)
}

test "a longer lifetime extends the supervisor's challenge to 2 seconds, and no further" {
  var board = ready_board([0s, 0s, 0s], lifetime: 500ms)
  expired = board.start_challenge_at(0s)
  open = board.start_challenge_at(400ms)
  for station in Station.all { board.approve_at(400ms, station) }

  board.set_lifetime(board.id, 1m, at(500ms))
  expect board.start(board.id, expired, at(500ms)) fails Refusal.stale
  expect board.start(board.id, open, at(2400ms)) fails Refusal.stale
  board.start(board.id, open, at(2400ms - 1us))
}

// A display has been told that the pour goes on until 2s, and the lifetime is then cut to 500 ms.
fn shortened_board() -> Board {
  var board = pouring_board([0s, 0s, 900ms])
  board.promise_display(at(1s))
  board.set_lifetime(board.id, 500ms, at(1s))
  board
}

test "a promise to a display lasts just as long as it said, however often the display asks" {
  var board = shortened_board()
  for time in [1s, 1600ms, 2s - 1us] { board.promise_display(at(time)) }

  expect board.status(at(2s - 1us)) == :pouring(1us)
  expect Station.all.all(station => board.ballot(station).standing(at(2s), 500ms) is :lapsed)
}

test "a newer go doesn't cut a promise short, and outlasts it only by the new lifetime" {
  var board = shortened_board()
  board.approve_at(1100ms, :crane)
  board.approve_at(1800ms, :furnace)
  board.approve_at(1800ms, :mold)
  expect board.status(at(2s - 1us)) == :pouring(1us)
  expect board.status(at(2s)) == :halted(:crane, :lapsed)
  expect board.ballot(:mold).approval_left(at(2s), 500ms) == 300ms
}

test "a hold ends the promise for its own station, which can then be the first to lapse" {
  var board = shortened_board()
  board.hold(:mold)
  expect board.status(at(1s)) == :halted(:mold, :hold)
  board.approve_at(1100ms, :mold)
  token = board.start_challenge_at(1100ms)
  board.start(board.id, token, at(1100ms))
  expect board.status(at(1600ms - 1us)) == :pouring(1us)
  expect board.status(at(each(1600ms, 1h))) == :halted(:mold, :lapsed)
}

test "no promise carries into a new poll" {
  var board = ready_board([0s, 0s, 0s])
  board.set_lifetime(board.id, 1m, at(0s))
  board.promise_display(at(0s))
  board.open(board.id, "heat-43", tag: "t2")
  board.set_lifetime(board.id, 1s, at(0s))
  for station in Station.all { board.approve_at(0s, station) }

  expect board.status(at(1s - 1us)) == :ready(1us) and board.status(at(1s)) == :waiting
}
