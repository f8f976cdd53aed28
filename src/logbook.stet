// The log's lines about polls.
import ./ballots { Lifetime }
import ./polls { Board, LateAbort, Phase }

// What the log has said so far of the current poll.
pub type Logbook {
  poll_number: Int = 0,
  own_lifetime: Lifetime? = none,
  late_abort: LateAbort? = none,
  phase: Phase = :polling,
}

pub fn Logbook.new() -> Logbook { Logbook {} }

// Logs whatever is new on the board. A lifetime or a late abort can halt the pour, so the phase
// comes last.
pub fn Logbook.catch_up(edit self, board: Board, now: MonotonicTime) {
  latest = Logbook {
    poll_number: board.id.number,
    own_lifetime: board.own_lifetime,
    late_abort: board.late_abort,
    phase: board.phase_at(now),
  }

  if latest.poll_number != @poll_number and board.pour is some(pour) {
    Log.line("poll {latest.poll_number} opened for {pour}")
  }

  if latest.own_lifetime != @own_lifetime and latest.own_lifetime is some(lifetime) {
    Log.line("poll {latest.poll_number} lifetime set to {lifetime.ms()} ms")
  }

  if latest.late_abort != @late_abort and latest.late_abort is some(abort) {
    Log.line("poll {abort.poll.number} aborted late by {abort.by.name}")
  }

  if latest.phase != @phase { log_phase(latest.poll_number, latest.phase) }
  self = latest
}

fn log_phase(poll_number: Int, phase: Phase) {
  match phase {
    :polling => {}  // A new poll has a line of its own.
    :pouring => Log.line("poll {poll_number} started")
    :halted(station, cause) =>
      Log.line("poll {poll_number} halted by {station.name} ({cause.name})")
    :finished => Log.line("poll {poll_number} finished")
    :canceled => Log.line("poll {poll_number} canceled")
    :aborted(station) => Log.line("poll {poll_number} aborted by {station.name}")
  }
}
