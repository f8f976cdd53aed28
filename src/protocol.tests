test format_status {
  :ready(1us)        => "state=ready for_ms=0"
  :ready(1ms)        => "state=ready for_ms=1"
  :ready(1951ms)     => "state=ready for_ms=1951"
  :ready(2s - 1us)   => "state=ready for_ms=1999"
  :pouring(2s - 1us) => "state=pouring for_ms=1999"
}

test "a pour's name can't add a field to a reply" {
  reply = Reply {
    outcome: :refused(:stale),
    poll: PollId { run: 255, number: 12 },
    pour: "state=ready",
    lifetime: none,
    status: :waiting,
    standings: [(:furnace, :go), (:mold, :lapsed), (:crane, :hold)],
    challenge: "c0de",
  }

  expect format_reply("t1", reply)
    == "server t1 stale poll=00000000000000ff-12 pour=state=ready state=waiting"
      + " furnace=go mold=lapsed crane=hold challenge=c0de"
  expect Pour.of("a state=ready") is none and Tag.of("a state=ready") is none
}

type Natural = Int where it >= 0

test "a poll's id reads back whole, so no two look alike" (run: Natural, number: Natural) {
  id = PollId { run, number }
  expect parse_poll_id(format_poll_id(id)) == id
}

test parse_poll_id {
  "00000000000000ff-12"     => PollId { run: 255, number: 12 }
  "ff"                      => none
  "ff-"                     => none
  "-1"                      => none
  "ff-1-2"                  => none
  "100000000000000ff-1"     => none
  "ff-18446744073709551617" => none
}

test parse_lifetime {
  "500"                          => 500ms
  "60000"                        => 1m
  "0000000000000000000000004000" => 4s
  "499"                          => none
  "60001"                        => none
  "-4000"                        => none
  "4_000"                        => none
  "4000.0"                       => none
  "9223372036854775807"          => none
  "18446744073709555616"         => none
}
