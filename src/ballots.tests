const lifetime: Lifetime = 2s

fn at(time: Duration) -> MonotonicTime { MonotonicTime.distant_past() + time }

fn Ballot.issue_at(edit self, time: Duration, token: Str) -> Text {
  @issue_challenge(token, at(time), lifetime)
}

fn Ballot.go_at(edit self, time: Duration, token: Str) -> Bool { @go(token, at(time), lifetime) }

fn Ballot.left_at(self, time: Duration) -> Duration? { @approval_left(at(time), lifetime) }

test "a go lasts from its challenge, and not from its arrival" {
  var ballot = Ballot.new()
  _ = ballot.issue_at(1s, "a")
  expect ballot.left_at(1s) is none
  expect ballot.go_at(2500ms, "a")
  expect ballot.left_at(2500ms) == 500ms
  expect ballot.left_at(3s - 1us) == 1us
  expect ballot.left_at(3s) is none
}

test "a go is refused if its challenge has run out, is unknown or is dated in the future" {
  var ballot = Ballot.new()
  _ = ballot.issue_at(1s, "a")
  expect not ballot.go_at(3s, "a")
  expect not ballot.go_at(1s, "b")
  expect not ballot.go_at(0s, "a")
  expect ballot.latest == :silent
}

test "neither a copy nor an earlier go replaces a go" {
  var ballot = Ballot.new()
  for index, token in ["a", "b", "c"] { _ = ballot.issue_at(200ms * index, token) }

  expect ballot.go_at(500ms, "b")
  expect not ballot.go_at(600ms, "b")
  expect not ballot.go_at(600ms, "a")
  expect ballot.latest == :go(at(200ms))
  expect ballot.go_at(600ms, "c")
}

test "after a hold, only a later challenge will do, even within the same microsecond" {
  var ballot = Ballot.new()
  _ = ballot.issue_at(0s, "a")
  ballot.hold()
  expect ballot.issue_at(0s, "b") == "b"
  expect not ballot.go_at(0s, "a")
  expect ballot.latest == :hold
  expect ballot.go_at(0s, "b")
}

test "a flood of requests neither grows the list nor pushes out a recent challenge" {
  var ballot = Ballot.new()
  for ms in 0..6000 {
    _ = ballot.issue_at(1ms * ms, "{ms}")
    expect ballot.challenges.size <= 20
  }

  expect ballot.go_at(5999ms, "4000")
}
