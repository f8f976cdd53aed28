# Pour poll
A UDP server that collects the votes of a foundry's furnace, mold and crane stations, and tells a display whether the pour is ready. It's ready only while all three have a recent go, and an abort from any of them ends the poll. NOTES.md has the rules and the open questions.

## Running it
Each party shares a key of at least 16 bytes with the server. The server won't start if two parties have the same one. Don't reuse them on another server.

    stet build
    for party in SUPERVISOR DISPLAY FURNACE MOLD CRANE; do export ${party}_KEY=$(openssl rand -hex 16); done
    tmp/main --listen 127.0.0.1:9000 &

`--lifetime` sets how long a go lasts, from 500ms to 1m, and is 2s by default. Nothing is saved, so a restart ends the poll.

This plays every part, in the same bash shell:

    say() {
      local key=${1^^}_KEY line="$1 $(openssl rand -hex 8) ${*:2}"
      local signature=$(printf %s "$line" | openssl dgst -sha256 -hmac "${!key}" -r | cut -d' ' -f1)
      { echo "$line $signature" >&0; timeout 1 head -n 1; } <>/dev/udp/127.0.0.1/9000
    }
    field() { grep -o " $1=[^ ]*" | cut -d= -f2; }

    poll=$(say supervisor open $(say supervisor ask | field poll) heat-42 | field poll)
    for station in furnace mold crane; do say $station go $poll $(say $station ask | field challenge); done
    say display ask            # state=ready
    sleep 2; say display ask   # state=waiting, since the stations fell silent
    say mold abort $poll       # state=aborted
    kill $!

## The protocol
A request is one datagram of up to 512 bytes, and gets one reply. Both are a line of ASCII words:

    SENDER TAG COMMAND SIGNATURE
    server TAG OUTCOME NAME=VALUE… SIGNATURE

SENDER is `supervisor`, `display`, `furnace`, `mold` or `crane`. TAG is any word of up to 64 bytes that the sender has never used before. SIGNATURE is the HMAC-SHA-256, in hex, of all that comes before the last space, and its key is the text of the sender's key, or the bytes that it spells if it begins with `hex:` or `base64:`. A datagram that isn't properly signed gets no reply, and a client has to ignore a reply that isn't. Any request is safe to repeat.

| Command | From | What it does |
|-|-|-|
| `ask` | anyone | Reports on the current poll. |
| `open POLL POUR` | the supervisor | Opens a poll in place of POLL, which has to be the id in the latest reply. POUR is a name of up to 64 bytes. |
| `go POLL CHALLENGE` | a station | Approves POLL. |
| `hold` | a station | Withdraws its approval, and every challenge that it has been given. |
| `abort POLL` | a station | Ends POLL for good. If that isn't the current poll, it counts as a hold. |

| Outcome | Meaning |
|-|-|
| `ok` | It's done. |
| `wrong_poll` | POLL isn't the current poll, or there's none to vote on. |
| `stale` | The challenge is unknown, has run out or was withdrawn, or it or a later one has been used. |
| `ended` | The go is for a poll that has been aborted. |
| `forbidden` | This sender can't give that command. |
| `malformed` | The command is missing or can't be read. From a station, it counts as a hold. |

Whatever the outcome, the reply says how things now stand:

    poll=ID state=no_poll
    poll=ID pour=heat-42 state=waiting furnace=go mold=lapsed crane=hold
    poll=ID pour=heat-42 state=ready for_ms=1740 furnace=go mold=go crane=go
    poll=ID pour=heat-42 state=aborted by=mold

A station that hasn't voted is `silent`, and one whose go has run out is `lapsed`. While a poll is open, a reply to a station also has `challenge=TOKEN`.

**How a go proves that it's recent.** A challenge is random, so a go that quotes one was sent after the server issued it. The go's lifetime runs from that moment, on the server's own steady clock, so a delay only shortens it. That clock is the time since its machine started, which goes on counting while the machine is suspended. After a hold, a go needs a challenge that was issued after the hold arrived, so it can't be the older of the two.

**A station** sends its crew's current vote several times in each lifetime (every 250 ms suits the default), with the challenge from its latest reply. A go or an abort names the poll that the crew decided on. When the id changes, the station holds until the crew approves the new poll. It repeats an abort until a reply says `aborted` *of that poll*, since a late reply may be about an earlier one. If a reply shows another poll while the danger lasts, it aborts that too.

**A station's `malformed` request counts as its `hold`,** since the crew may have been trying to stop the pour. The server doesn't guess at the words, so `abort`, `hold gas-leak`, `HOLD`, `go POLL` and `ask now` all withdraw the station's approval and every challenge that it has been given. Only the outcome differs from the reply to a hold. The station can approve again, with the challenge in that reply or a later one. Such a request never ends the poll, even `abort POLL ladle-leak`, so an abort has to be exactly `abort POLL`. A malformed request from the supervisor or a display changes nothing. Nor does a datagram that the server ignores because it's badly signed, too long, not UTF-8, or has no valid sender and tag.

**A display** asks as often, and uses only the first reply to its latest question. It shows ready, beside the pour's name, for no more than `for_ms` from when it *sent* that question. So if the server or the network goes quiet, ready goes out by itself. A hold or an abort reaches the display with the next reply, and if those are lost, ready can stay on for what's left of the lifetime.

## What's proved
The numbers are those of the rules in NOTES.md.

**For every request** (src/commands.stet, src/polls.stet and src/ballots.stet):
- The answer is ready exactly when a poll is open and each station's latest counted vote is a go that hasn't run out. The time that it gives is what's left of the oldest of the three. (1, 6)
- A go counts exactly when it names the open poll and quotes a recent challenge that its station can still answer. It's dated from that challenge, and uses up that one and all that are older. No challenge is ever renewed or brought back. (2, 3)
- A station's hold, abort or malformed request takes ready away, and withdraws all of its earlier challenges. (3, 8)
- A station's malformed request has just the effect of its hold, and the same reply but for the outcome (src/proofs/histories.stet). (8)
- A poll shows as aborted exactly when a station has aborted it, and stays so, naming the first to do it, until a new poll replaces it. No id is used twice while the server runs. (4)
- A poll is opened exactly when the supervisor names the current one, and it has no approvals and no challenges. (5, 7)
- Only a station's own go can give it an approval. Within a poll, nobody else's request changes its vote or its challenges, and its own vote isn't changed by a question, a refused go or a forbidden command. A display changes nothing, and nor does the supervisor's malformed request. (7, 9)
- The reply has the request's tag, the outcome in the table above and the right word for each station. While a poll is open, a station gets a challenge that it can answer and that's under 100 ms old, and nobody else gets one.

**For any number of requests, in any order** (src/proofs/histories.stet). The first two suppose that a new challenge is never one that a station had already quoted or been given.
- If a station falls silent, no reply lets a display show ready for more than a lifetime after that, however its gos are delayed or repeated. (1, 2, 6)
- Once a station's hold, abort or malformed request has arrived, nothing that it sent earlier makes any poll ready. (3, 8)
- Once a station has been answered `malformed`, no poll is ready until it sends a go with a challenge that it was given in that reply or a later one. (8)
- An approval is never replaced by an older one, as long as the steady clock doesn't go backward. (3)
- After an abort, every reply about that poll says so. (4)
- A poll is never ready unless each station has itself sent a go that names it. (5, 7)

**From the socket to the rules, and back** (src/main.stet, src/signing.stet and src/protocol.stet):
- A request is carried out exactly when it passes the signature check. It passes only if all of it was read from text that's signed with its own sender's key, and it's read just as its words spell it. (7, 9)
- Each request gets a token of 16 random bytes and the time since the machine started, counting any sleep, both taken after it arrived. (2, 3)
- A run's ids begin with one of 2^63 - 1 random numbers. The run starts with no poll and with the lifetime that it was given, and nothing but a request changes its state. (4, 5)
- A reply's text is laid out as above, and `for_ms` is the time that's left, rounded down. (6)
- No datagram is sent but that text, signed for the party that asked, to the address that it asked from. Nothing is signed for a request that fails the check, and the compiler keeps the program from reading a key.

**Where the proofs stop.** That a challenge can't be guessed, and that ids differ after a restart, rest on the system's random numbers. Freshness rests on its steady clock keeping time. A virtual machine's may stop while it's paused, and restoring a snapshot would bring back the poll as it then was, even one that has since been aborted. So stop the server before you do either. The HMAC is the runtime's, and is trusted. Stations and displays aren't part of this program, and the rules depend on their doing as described above.

## What's checked at the start
The server exits unless every key is set, is long enough and differs from the others, and the lifetime is in range. These checks are tested, and not proved.

## What's only tested
- That a properly signed request of up to 512 bytes does pass the check, and that its reply does get sent.
- Writing and reading a poll's id, the parties' names, and which variable holds whose key.
- That the lifetime is 2s by default.
- That a flood doesn't grow the list of challenges.
- Restarts, the log and the exit codes.

One test runs the protocol over a network that loses, repeats and reorders datagrams, with stations that garble some commands, and judges each answer, and a display, by what the crews really sent. A script runs the built server through a flood.
