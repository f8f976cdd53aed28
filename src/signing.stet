// Anyone can forge a datagram's address, so each party shares a key with the server. A request and
// its reply both end with a space and the HMAC-SHA-256 of all that comes before it, in hex.
import codec
import keys { Key }
import settings
import ./polls { Station }
import ./protocol { Request, Sender, Unverified }

pub type Keyring { supervisor: Key, display: Key, furnace: Key, mold: Key, crane: Key }

pub type Rejection = not_a_request | bad_signature(Sender)

fn unset(name: Literal) -> settings.Invalid { settings.invalid(name, "it isn't set") }

// The runtime itself refuses a key of under 16 bytes.
pub fn Keyring.from_env() -> Keyring {
  keyring = Keyring {
    supervisor: Keys.get_signing_key("SUPERVISOR_KEY") else fail unset("SUPERVISOR_KEY"),
    display: Keys.get_signing_key("DISPLAY_KEY") else fail unset("DISPLAY_KEY"),
    furnace: Keys.get_signing_key("FURNACE_KEY") else fail unset("FURNACE_KEY"),
    mold: Keys.get_signing_key("MOLD_KEY") else fail unset("MOLD_KEY"),
    crane: Keys.get_signing_key("CRANE_KEY") else fail unset("CRANE_KEY"),
  }

  keyring.check_keys_differ()
  keyring
}

// Two parties with the same key could speak for each other. A key can't be read, so this compares
// their signatures of one text, which are never sent.
fn Keyring.check_keys_differ(self) {
  var signers = Map<List<u8>, Sender>()
  for sender in [Sender.supervisor, :display]
      + Station.all.map(station => Sender.station(station)) {
    signature = @signature(sender, "key check")
    if signers.get(signature) is some(other) {
      fail settings.invalid("keys", "the {other.name()} and the {sender.name()} have the same one")
    }

    signers[signature] = sender
  }
}

fn Keyring.key_of(self, sender: Sender) -> read Key {
  match sender {
    :supervisor => @supervisor
    :display => @display
    :station(:furnace) => @furnace
    :station(:mold) => @mold
    :station(:crane) => @crane
  }
}

spec fn Keyring.gives(self, sender: Sender, key: Key) -> Bool {
  match sender {
    :supervisor => identical(key, @supervisor)
    :display => identical(key, @display)
    :station(:furnace) => identical(key, @furnace)
    :station(:mold) => identical(key, @mold)
    :station(:crane) => identical(key, @crane)
  }
}

// Returns the datagram's request, if the sender that it names has signed it. A station's request
// that padding would turn into a hold is refused unchecked, as `protocol.parse_datagram` explains.
pub fn Keyring.verified_request(self, datagram: [u8]) -> Request {
  // The whole request was read from bytes whose signature passed, under its own sender's key.
  claim if succeeds {
    last keys.verify(key, message, _) returned some(_)
      and @gives(result.sender, key)
      and datagram.starts_with(message)
      and protocol.parse_request(message, datagram.size) == some(result)
  }

  // Whatever is signed in a station's name has its signature checked, however little else of it can
  // be read. That leaves out a datagram that's too long only by blanks that aren't signed.
  spec parts = datagram.trim_end().cut_last(' ')
  claim if parts.0.words().get(0) is some(name)
      and Station.all.any(station => name == station.name)
      and parts.1 is some(hex)
      and codec.from_hex(hex) is not none
      and (datagram.size <= 512 or datagram.trim_end().size >= 512) {
    keys.verify called
  }

  // Once its signature has passed, nothing else turns a request away.
  claim if keys.verify returned some(_) { succeeds }

  Unverified { request, line, signature: hex } =
    protocol.parse_datagram(datagram) else fail Rejection.not_a_request
  signature = codec.from_hex(hex) else fail Rejection.bad_signature(request.sender)
  if keys.verify(@key_of(request.sender), line, signature) is none {
    fail Rejection.bad_signature(request.sender)
  }

  request
}

// Returns the datagram that carries a line to `receiver`.
pub fn Keyring.signed(self, receiver: Sender, line: Str) -> Text fails keys.CheckError {
  claim before Keys.sign(key, message) { @gives(receiver, key) and message == line }
  claim if succeeds {
    last Keys.sign returned :ok(signature) and result == "{line} {codec.hex(signature)}\n"
  }

  "{line} {codec.hex(@signature(receiver, line))}\n"
}

fn Keyring.signature(self, party: Sender, line: Str) -> List<u8> fails keys.CheckError {
  match Keys.sign(@key_of(party), line) {
    :ok(signature) => signature
    :timed_out => fail :timed_out
    :canceled => fail :canceled
    :refused | :malformed => fail :refused
  }
}
