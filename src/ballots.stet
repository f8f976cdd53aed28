// One station's part in one poll: its latest vote, and the challenges that it may still answer.
//
// A go proves that it's recent by quoting a challenge, which is a random token from the server. The
// station can't have sent the go before the token existed, so the go's age is counted from then, on
// the server's clock. Delaying or repeating it can't make it any younger.

// How long a go lasts, counted from when its challenge was issued.
pub type Lifetime = Duration where 500ms <= it <= 1m

// A party that asks more often than this gets the same challenge again. That bounds the list
// without letting a burst of duplicates push out the challenge that the party is answering.
pub const challenge_interval = 100ms

pub data Challenge { token: Text, issued: MonotonicTime }

pub type LatestVote =
  | silent
  | hold
  | go(since: MonotonicTime)
  | lapsed  // a go that had run out before the lifetime changed

// What a display is told about a station. It has lapsed if its latest vote is a go that has run
// out.
pub type Standing = silent | hold | go | lapsed

pub type Ballot {
  pub readonly latest: LatestVote = :silent,
  pub readonly challenges: List<Challenge> = [],

  // A display has been told that the approval lasts until then, and may hear nothing more. So it
  // doesn't run out sooner, even if the lifetime is shortened.
  pub readonly promised_until: MonotonicTime = MonotonicTime.distant_past(),
}
  // The challenges are in the order that they were issued.
  claim every later in 0..@challenges.size {
    every earlier in 0..later { @challenges[earlier].issued < @challenges[later].issued }
  }

pub fn Ballot.new() -> Ballot { Ballot {} }

// The claims' own definition of "recent".
pub spec fn is_recent(time: MonotonicTime, now: MonotonicTime, lifetime: Lifetime) -> Bool {
  0 <= (now - time).micros() < lifetime.micros()
}

pub spec fn Ballot.approves(self, now: MonotonicTime, lifetime: Lifetime) -> Bool {
  @latest is :go(since) and (is_recent(since, now, lifetime) or since <= now < @promised_until)
}

pub spec fn Ballot.is_same_vote_as(self, other: Ballot) -> Bool {
  @latest == other.latest and identical(@challenges, other.challenges)
}

// Returns none once something that dates from `since` has run out.
pub fn time_left(since: MonotonicTime, now: MonotonicTime, lifetime: Lifetime) -> Duration? {
  age = now - since
  if 0s <= age < lifetime { lifetime - age } else { none }
}

// Returns how much longer the station's approval lasts, or none if it has none now.
pub fn Ballot.approval_left(self, now: MonotonicTime, lifetime: Lifetime) -> Duration? {
  claim (result is not none) == @approves(now, lifetime)
  claim if result is some(left) and @latest is :go(since) {
    left == max(lifetime - (now - since), @promised_until - now)
  }

  :go(since) = @latest else return none
  left = max(lifetime - (now - since), @promised_until - now)
  if since <= now and left > 0s { left } else { none }
}

// Returns when the station's latest vote ran out, if that's a go that has.
pub fn Ballot.lapsed_go(self, now: MonotonicTime, lifetime: Lifetime) -> MonotonicTime? {
  :go(since) = @latest else return none
  if @approval_left(now, lifetime) is not none { return none }
  max(since + lifetime, @promised_until)
}

pub fn Ballot.promise(edit self, until: MonotonicTime) {
  @promised_until = max(@promised_until, until)
}

pub fn Ballot.standing(self, now: MonotonicTime, lifetime: Lifetime) -> Standing {
  match @latest {
    :silent => :silent
    :hold => :hold
    :lapsed => :lapsed
    :go(_) => if @approval_left(now, lifetime) is none { :lapsed } else { :go }
  }
}

// Ends a go or a challenge for good if it has run out, so that no longer lifetime can revive it.
pub fn Ballot.drop_expired(edit self, now: MonotonicTime, lifetime: Lifetime) {
  claim @promised_until == old @promised_until
  claim if old @latest is :go(_) and not (old self).approves(now, lifetime) {
    @latest is :lapsed
  } else {
    @latest == old @latest
  }

  claim every challenge in @challenges {
    (old @challenges).has(challenge) and is_recent(challenge.issued, now, lifetime)
  }

  claim every challenge in old @challenges {
    if is_recent(challenge.issued, now, lifetime) { @challenges.has(challenge) }
  }

  if @lapsed_go(now, lifetime) is not none { @latest = :lapsed }
  @challenges.retain(challenge => time_left(challenge.issued, now, lifetime) is not none)
}

// Returns the token for the station's next go. `unused_token` has to be new and unpredictable.
pub fn Ballot.issue_challenge(
  edit self,
  unused_token: Str,
  now: MonotonicTime,
  lifetime: Lifetime,
) -> Text {
  claim @latest == old @latest

  // No challenge is renewed or brought back, and none is withdrawn while it's recent.
  claim every challenge in @challenges {
    (old @challenges).has(challenge)
      or (challenge.token == unused_token and challenge.issued == now)
  }

  claim every challenge in old @challenges {
    if is_recent(challenge.issued, now, lifetime) { @challenges.has(challenge) }
  }

  // The station can use the token that it's given.
  claim any challenge in @challenges {
    challenge.token == result and is_recent(challenge.issued, now, lifetime)
  }

  @challenges.retain(challenge => time_left(challenge.issued, now, lifetime) is not none)
  if @challenges.last() is some(newest) and now - newest.issued < challenge_interval {
    return newest.token
  }

  @challenges.push(Challenge { token: unused_token, issued: now })
  unused_token
}

// Counts a go, if its challenge is recent and still open. That uses up the challenge, and all that
// were issued before it.
pub fn Ballot.go(edit self, token: Str, now: MonotonicTime, lifetime: Lifetime) -> Bool {
  claim result == any challenge in old @challenges {
    challenge.token == token and is_recent(challenge.issued, now, lifetime)
  }

  claim if not result { identical(self, old self) }

  // The go is as old as its challenge, whenever it arrives.
  claim if result {
    @latest is :go(since) and is_recent(since, now, lifetime) and any challenge in old @challenges {
      challenge.token == token and challenge.issued == since
    }
  }

  // A second copy finds nothing to answer.
  claim every challenge in @challenges { (old @challenges).has(challenge) }
  claim every challenge in @challenges {
    challenge.token != token or not is_recent(challenge.issued, now, lifetime)
  }

  // Nor does an older go, which therefore can't replace this one. A newer go still can.
  claim if result and @latest is :go(since) {
    every challenge in old @challenges { @challenges.has(challenge) == (challenge.issued > since) }
  }

  index = @challenges.find_last_where(challenge => {
    challenge.token == token and time_left(challenge.issued, now, lifetime) is not none
  }) else return false

  @latest = :go(@challenges[index].issued)
  @challenges.remove_range(0, index + 1)
  true
}

// A hold needs no proof of its age, since it's always safe to wait. It withdraws every challenge,
// so the next go that counts has to answer one that's issued after the hold arrived. That go must
// have been sent after the hold, in whatever order the network delivers them.
pub fn Ballot.hold(edit self) {
  claim @latest is :hold and @challenges.is_empty()

  @latest = :hold
  @challenges.clear()
  @promised_until = MonotonicTime.distant_past()
}
