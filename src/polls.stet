// The current poll, and the rules for changing it.

pub type Station = furnace | mold | crane

// The supervisor's name for a pour, such as "heat-42".
pub type Pour = Text where 1 <= it.size <= 64 and it.bytes.all(byte => byte is '!'..='~')

// `run` is chosen at random whenever the server starts, so that a message from before a restart
// can't name a poll from after it. `number` counts the polls that this run has opened.
pub data PollId { run: Int, number: Int }

pub type Board {
  pub readonly id: PollId,
  pub readonly pour: Pour? = none,  // none until the first poll is opened
}
  // An id is never used for a second poll.
  claim every method {
    @id.run == old @id.run
      and @id.number >= old @id.number
      and (@id != old @id or @pour == old @pour)
  }

pub fn Board.new(run: Int) -> Board { Board { id: PollId { run, number: 0 } } }

// Opens a poll in place of the current one, which the supervisor has to name. That's what stops a
// late or repeated request from replacing a newer poll. Returns whether the poll that was asked for
// is now the current one, which is also true of a repeat.
pub fn Board.open(edit self, replaced: PollId, pour: Pour) -> Bool {
  claim if replaced == old @id {
    result and @id.number == old @id.number + 1 and @pour == pour
  } else {
    identical(self, old self)
  }

  if replaced == @id {
    @id.number += 1
    @pour = pour
  }

  replaced.run == @id.run
    and replaced.number < @id.number
    and replaced.number + 1 == @id.number
    and @pour == pour
}
