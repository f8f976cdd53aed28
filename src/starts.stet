// The challenges that the supervisor may still quote in a start.
//
// They're given out only while all three stations approve, and a break withdraws them all. So a
// start that quotes one was sent after the latest break, however late or often it arrives.
import ./ballots { Lifetime, challenge_interval, is_recent, time_left }

// A challenge lasts no longer than this, whatever the lifetime, since the supervisor can't withdraw
// a start that's held up on its way.
const longest_start_delay: Lifetime = 2s

pub data Challenge { token: Text, issued: MonotonicTime, last_given: MonotonicTime }

// The claims' own definition of how long a challenge lasts.
pub spec fn Challenge.is_fresh(self, now: MonotonicTime, lifetime: Lifetime) -> Bool {
  is_recent(@last_given, now, lifetime) and now - @last_given < 2s
}

fn Challenge.has_run_out(self, now: MonotonicTime, lifetime: Lifetime) -> Bool {
  time_left(@last_given, now, min(lifetime, longest_start_delay)) is none
}

pub type StartChallenges { pub readonly open: List<Challenge> = [] }

pub fn StartChallenges.new() -> StartChallenges { StartChallenges {} }

// Returns the token for the supervisor's next start. `unused_token` has to be new and
// unpredictable.
pub fn StartChallenges.issue(
  edit self,
  unused_token: Str,
  now: MonotonicTime,
  lifetime: Lifetime,
) -> Text {
  // The token's time is counted from now, even if it has been given before.
  claim any challenge in @open { challenge.token == result and challenge.last_given == now }

  // No other is renewed or brought back, and none is withdrawn while it's fresh.
  claim every challenge in @open {
    (old @open).has(challenge) or (challenge.token == result and challenge.last_given == now)
  }

  claim result == unused_token or any challenge in old @open { challenge.token == result }
  claim every challenge in old @open {
    if challenge.is_fresh(now, lifetime) and challenge.token != result { @open.has(challenge) }
  }

  @drop_expired(now, lifetime)
  if edit @open.last() is some(newest) and now - newest.issued < challenge_interval {
    newest.last_given = now
    return newest.token
  }

  @open.push(Challenge { token: unused_token, issued: now, last_given: now })
  unused_token
}

pub fn StartChallenges.accepts(self, token: Str, now: MonotonicTime, lifetime: Lifetime) -> Bool {
  claim result == any challenge in @open {
    challenge.token == token and challenge.is_fresh(now, lifetime)
  }

  @open.any(challenge => challenge.token == token and not challenge.has_run_out(now, lifetime))
}

pub fn StartChallenges.drop_expired(edit self, now: MonotonicTime, lifetime: Lifetime) {
  @open.retain(challenge => not challenge.has_run_out(now, lifetime))
}

pub fn StartChallenges.withdraw_all(edit self) { @open.clear() }
