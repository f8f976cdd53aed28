// The text of requests and replies. Each is one line of ASCII words.
import ./polls { Board, PollId, Pour, Station }

pub type Sender = supervisor | display | station(Station)

// A word that the sender chooses and the reply repeats, so that a late reply can be told apart.
pub type Tag = Text where 1 <= it.size <= 64 and it.bytes.all(byte => byte is '!'..='~')

pub type Command = ask | open(replaced: PollId, pour: Pour)

pub data Request {
  sender: Sender,
  tag: Tag,
  command: Command?,  // none if it's malformed
}

pub type Outcome = ok | wrong_poll | forbidden | malformed

fn parse_sender(word: Str) -> Sender? {
  match word {
    "supervisor" => :supervisor
    "display" => :display
    else => :station(try Station.from_name(word))
  }
}

fn parse_poll_id(word: Str) -> PollId? {
  (run, number) = word.cut('-')
  PollId { run: try run.parse_digits(16), number: try (try number).to_int() }
}

fn format_poll_id(id: PollId) -> Text { "{id.run.hex(16)}-{id.number}" }

fn parse_command(words: [Str]) -> Command? {
  match words {
    ["ask"] => :ask
    ["open", replaced, pour] => :open(try parse_poll_id(replaced), try Pour.of(pour))
    else => none
  }
}

// Returns none if the line doesn't begin with a sender and a tag. A reply never does, so two
// servers can't be made to answer each other forever.
pub fn parse_request(line: Str) -> Request? {
  words = line.words().list()
  [sender, tag, ..] = words[..] else return none
  Request {
    sender: try parse_sender(sender),
    tag: try Tag.of(tag),
    command: parse_command(words[2..]),
  }
}

pub fn format_reply(tag: Tag, outcome: Outcome, board: Board) -> Text {
  start = "server {tag} {outcome.name} poll={format_poll_id(board.id)}"
  pour = board.pour else return "{start} state=no_poll"
  "{start} pour={pour} state=waiting"
}
