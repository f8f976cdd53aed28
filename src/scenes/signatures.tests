// Requests that their sender didn't sign.
import server/scenarios { checkpoint }
import ../main {
  Party, exchange, new_go, open_poll, shown, signature, signed_by, signed_with, strangers_key,
  with_server,
}

with scenarios

test "nobody can speak for anyone else" {
  with_server(() => {
    poll = open_poll("heat-42")
    for sender in Party.all {
      command = match sender {
        :supervisor => "open {poll} heat-43"
        :display => "ask"
        else => "abort {poll}"
      }

      for key in Party.all.map(party => party.key()) + [strangers_key] {
        if key == sender.key() { continue }
        expect exchange(sender.name, signed_with(key, "{sender.name} t1 {command}")) == ""
      }
    }

    expect shown("poll") == poll and shown("state") == "waiting"
  })
}

test "a request that's unsigned or altered is ignored, and doesn't flood the log" {
  with_server(() => {
    line = "crane t1 {new_go(:crane, open_poll("heat-42"))}"
    signed = signed_by(:crane, line).utf8_lossy()
    since = checkpoint()
    for datagram in [
      line,
      "{line} ",
      "{line} not-hex",
      signed.replace("t1", "t2"),
      signed.first_bytes(signed.size - 3),
    ] {
      expect exchange("crane", datagram) == ""
    }

    expect shown("crane") == "silent"
    expect since.log_lines().count(logged => logged.contains("bad signature")) == 1
    expect exchange("crane", signed).starts_with("server t1 ok ")
  })
}

test "a forger learns neither the key nor the right signature" {
  with_server(() => {
    sender = each(Party.all)
    line = "{sender.name} t1 hold"
    since = checkpoint()
    expect exchange(sender.name, signed_with(strangers_key, line)) == ""
    expect since.was_logged("bad signature") and since.was_logged(sender.name)
    for secret in [sender.key(), signature(sender.key(), line)] {
      expect since.places_reached(secret).is_empty()
    }
  })
}
