// The challenges that the supervisor may still quote in a start.
//
// They're given out only while all three stations approve, and a break withdraws them all. So a
// start that quotes one was sent after the latest break, however late or often it arrives.
import ./ballots { Lifetime, challenge_interval, is_recent, time_left }

pub data Challenge { token: Text, issued: MonotonicTime, last_given: MonotonicTime }

pub type StartChallenges { pub readonly open: List<Challenge> = [] }

pub fn StartChallenges.new() -> StartChallenges { StartChallenges {} }

// Returns the token for the supervisor's next start. `unused_token` has to be new and
// unpredictable.
pub fn StartChallenges.issue(
  edit self,
  unused_token: Str,
  now: MonotonicTime,
  lifetime: Lifetime,
) -> Text {
  // The token lasts a whole lifetime from now, even if it has been given before.
  claim any challenge in @open { challenge.token == result and challenge.last_given == now }

  // No other is renewed or brought back, and none is withdrawn while it's recent.
  claim every challenge in @open {
    (old @open).has(challenge) or (challenge.token == result and challenge.last_given == now)
  }

  claim result == unused_token or any challenge in old @open { challenge.token == result }
  claim every challenge in old @open {
    if is_recent(challenge.last_given, now, lifetime) and challenge.token != result {
      @open.has(challenge)
    }
  }

  @drop_expired(now, lifetime)
  if edit @open.last() is some(newest) and now - newest.issued < challenge_interval {
    newest.last_given = now
    return newest.token
  }

  @open.push(Challenge { token: unused_token, issued: now, last_given: now })
  unused_token
}

pub fn StartChallenges.accepts(self, token: Str, now: MonotonicTime, lifetime: Lifetime) -> Bool {
  claim result == any challenge in @open {
    challenge.token == token and is_recent(challenge.last_given, now, lifetime)
  }

  @open.any(challenge => {
    challenge.token == token and time_left(challenge.last_given, now, lifetime) is not none
  })
}

pub fn StartChallenges.drop_expired(edit self, now: MonotonicTime, lifetime: Lifetime) {
  @open.retain(challenge => time_left(challenge.last_given, now, lifetime) is not none)
}

pub fn StartChallenges.withdraw_all(edit self) { @open.clear() }
