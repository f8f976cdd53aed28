const lifetime: Lifetime = 2s

fn at(time: Duration) -> MonotonicTime { MonotonicTime.distant_past() + time }

fn StartChallenges.issue_at(edit self, time: Duration, token: Str) -> Text {
  @issue(token, at(time), lifetime)
}

fn StartChallenges.accepts_at(self, time: Duration, token: Str) -> Bool {
  @accepts(token, at(time), lifetime)
}

test "a challenge lasts for less than a lifetime, even once a newer one has been given" {
  var challenges = StartChallenges.new()
  expect challenges.issue_at(1s, "a") == "a" and challenges.issue_at(2s, "b") == "b"
  expect challenges.accepts_at(3s - 1us, "a")
  expect not challenges.accepts_at(3s, "a")
  expect challenges.accepts_at(3s, "b")
  expect not challenges.accepts_at(3s, "c")
}

test "a challenge lasts for 2 seconds or the lifetime, whichever is less" {
  (own, lasts) = each((500ms, 500ms), (2001ms, 2s), (1m, 2s))
  var challenges = StartChallenges.new()
  _ = challenges.issue("a", at(0s), own)
  expect challenges.accepts("a", at(lasts - 1us), own)
  expect not challenges.accepts("a", at(lasts), own)
}

test "a challenge that's given again lasts from then, but isn't given forever" {
  var challenges = StartChallenges.new()
  _ = challenges.issue_at(0s, "a")
  expect challenges.issue_at(99ms, "b") == "a"
  expect challenges.issue_at(100ms, "c") == "c"
  expect challenges.accepts_at(2099ms - 1us, "a")
  expect not challenges.accepts_at(2099ms, "a")
}

test "a challenge that's withdrawn isn't given again, even within the same microsecond" {
  var challenges = StartChallenges.new()
  _ = challenges.issue_at(0s, "a")
  challenges.withdraw_all()
  expect challenges.issue_at(0s, "b") == "b"
  expect not challenges.accepts_at(0s, "a")
}

test "a flood of requests neither grows the list nor pushes out a recent challenge" {
  var challenges = StartChallenges.new()
  for ms in 0..6000 {
    _ = challenges.issue_at(1ms * ms, "{ms}")
    expect challenges.open.size <= 21
  }

  expect challenges.accepts_at(5999ms, "4000")
}
