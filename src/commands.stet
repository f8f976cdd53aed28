// Decides who may do what, and carries out each request.
import ./polls { Board }
import ./protocol { Outcome, Request }

pub fn run(edit board: Board, request: Request) -> Outcome {
  // Only the supervisor can open a poll, and a display can't change anything.
  claim if request.sender is not :supervisor { board.id == old board.id }
  claim if request.sender is :display { identical(board, old board) }

  command = request.command else return :malformed
  match (request.sender, command) {
    (_, :ask) => :ok
    (:supervisor, :open(replaced, pour)) => if board.open(replaced, pour) {
      :ok
    } else {
      :wrong_poll
    }
    (_, :open(_, _)) => :forbidden
  }
}
