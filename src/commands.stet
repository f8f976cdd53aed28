// Decides who may do what, and carries out each request.
part specs/lifetimes, specs/phases, specs/replies, specs/starts, specs/terms, specs/votes
part proofs/histories, proofs/lifetimes, proofs/pours, proofs/steps

import ./ballots { Lifetime, Standing }
import ./polls { Board, Phase, PollId, Station }
import ./protocol { Outcome, Reply, Request, Sender }

// `unused_token` becomes the sender's next challenge, if it needs a new one.
pub fn run(edit board: Board, request: Request, unused_token: Str, now: MonotonicTime) -> Reply {
  // The reply (specs/replies.stet)
  claim result.outcome == right_outcome(old board, request, now)
  claim reply_tells_how_things_stand(now, result, board)
  claim reply_has_right_challenge(request, now, result, board)

  // The course of a poll (specs/phases.stet)
  claim board.phase == right_phase(old board, request, now)
  claim opens_only_when_asked(old board, request, board)
  claim remembers_what_came_too_soon(old board, request, result, board)
  claim counts_each_halt_once(old board, request, now, board)
  claim shows_first_abort(old board, request, result, board)
  claim changes_nothing_unasked(as_of(old board, now), request, result, board)

  // The stations' votes (specs/votes.stet)
  claim counts_a_good_go(old board, request, unused_token, now, board)
  claim counts_a_hold(request, unused_token, result, board)
  claim keeps_own_vote_otherwise(old board, request, now, result, board)
  claim leaves_other_votes(old board, request, now, board)
  claim approves_only_by_own_go(old board, request, board)
  claim renews_no_challenge(old board, request, unused_token, now, result, board)

  // The supervisor's challenges (specs/starts.stet)
  claim break_withdraws_start_challenges(old board, request, now, result, board)
  claim start_challenge_is_since_break(old board, request, unused_token, now, result)
  claim keeps_fresh_start_challenges(old board, request, now, result, board)

  // Lifetimes, and promises to displays (specs/lifetimes.stet)
  claim sets_lifetime_only_when_asked(old board, request, result, board)
  claim new_lifetime_revives_nothing(old board, request, now, board)
  claim promises_what_display_is_told(old board, request, now, result, board)
  claim reply_outlasts_no_go(old board, now, result, board)

  board.notice_lapse(now)
  outcome = apply(edit board, request, now) catch refusal { :refused(refusal) }
  prove command_changes_little(old board, request, now, board)

  spec applied = board
  challenge = prepare_reply(edit board, request.sender, unused_token, now)
  prove reply_adds_little(applied, request.sender, unused_token, now, challenge, board)

  Reply {
    outcome,
    poll: board.id,
    pour: board.pour,
    lifetime: board.own_lifetime,
    status: board.status(now),
    standings: Station.all.map(
      station => (station, board.ballot(station).standing(now, board.lifetime()))
    ),
    challenge,
  }
}

fn apply(edit board: Board, request: Request, now: MonotonicTime) -> Outcome {
  if request.held_station() is some(station) { board.hold(station) }
  command = request.command else return :malformed
  match (request.sender, command) {
    (_, :ask) => {}
    (:supervisor, :open(replaced, pour)) => board.open(replaced, pour, request.tag)
    (:station(station), :go(poll, token)) => board.go(station, poll, token, now)
    (:station(_), :hold) => {}  // That's done above.
    (:station(station), :abort(poll)) => board.abort(station, poll)
    (:supervisor, :start(poll, token)) => board.start(poll, token, now)
    (:supervisor, :finish(poll)) => board.finish(poll, request.tag)
    (:supervisor, :cancel(poll)) => board.cancel(poll)
    (:supervisor, :lifetime(poll, lifetime)) => board.set_lifetime(poll, lifetime, now)
    else => return :forbidden
  }

  :ok
}

// Records what the reply commits the server to, and returns its challenge if it has one.
fn prepare_reply(
  edit board: Board,
  sender: Sender,
  unused_token: Str,
  now: MonotonicTime,
) -> Text? {
  match sender {
    :station(station) => board.issue_challenge(station, unused_token, now)
    :supervisor => board.issue_start_challenge(unused_token, now)
    :display => {
      board.promise_display(now)
      none
    }
  }
}
