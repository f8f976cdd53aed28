# Pour poll
Before molten metal is poured in a foundry, the crews at the furnace, the mold and the crane must all agree that it's safe. This server collects their votes over UDP, and tells a display whether the pour is ready.

A supervisor opens a *poll* for one pour. Each crew's *station* then keeps sending its vote: *go* to approve, *hold* to wait, or *abort* to end the poll for good. A go is *recent* only for a short *lifetime*, and the poll is ready only while all three stations have a recent go. The supervisor then starts the pour, and any break in their approval halts it until the supervisor starts it again.

## Running a pour
The supervisor, the display and each station share a key of at least 16 bytes with the server. The server won't start if two parties have the same one, and you shouldn't reuse them on another server. In bash, these commands build the server, make the keys and start it:

    stet build
    for party in SUPERVISOR DISPLAY FURNACE MOLD CRANE; do export ${party}_KEY=$(openssl rand -hex 16); done
    tmp/main --listen 127.0.0.1:9000 &
    sleep 1                       # while it starts listening

`--lifetime` sets how long a go lasts, from 500ms to 1m, and is 2s by default. The supervisor can give one poll a different lifetime. Nothing is saved, so a restart ends the poll, even in mid-pour.

The next commands play every part of a whole pour. `say` signs a request, sends it and prints the reply. A go or a start shows that it's recent by quoting a *challenge*, which is a random word from an earlier reply. Paste them all at once into the same shell, since the gos here last only 4 seconds:

    say() {
      local key=${1^^}_KEY line="$1 $(openssl rand -hex 8) ${*:2}"
      local signature=$(printf %s "$line" | openssl dgst -sha256 -hmac "${!key}" -r | cut -d' ' -f1)
      { echo "$line $signature" >&0; timeout 1 head -n 1; } <>/dev/udp/127.0.0.1/9000
    }
    field() { grep -o " $1=[^ ]*" | cut -d= -f2; }
    approve() { for station in furnace mold crane; do say $station go $poll $(say $station ask | field challenge); done; }
    start() { say supervisor start $poll $(say supervisor ask | field challenge); }

    poll=$(say supervisor open $(say supervisor ask | field poll) heat-42 | field poll)
    say supervisor lifetime $poll 4000  # for this poll only
    approve                       # state=ready, after the third go
    start                         # state=pouring
    say crane hold                # state=halted by=crane why=hold
    approve                       # still halted, though all three approve
    start                         # state=pouring
    sleep 4; say display ask      # state=halted with why=lapsed, since the stations fell silent
    approve; start                # state=pouring
    say supervisor finish $poll   # state=finished halts=2
    say mold abort $poll          # state=aborted by=mold, since a crew may see a runout late
    kill $!

## Limits
- **The server belongs on a closed network.** A stranger needs no key to flood its port. The server then loses datagrams, holds and aborts included, and the gos that it loses can halt a pour.
- **A key in a file silently wins over the variable.** The server first looks for a file with the variable's name, such as CRANE_KEY, in the folder that `STET_KEYS` names, or else in the runtime's default one, /run/secrets. So when you replace a key, check that no file still holds the old one.
- **Anyone can turn a station's longest request into a hold.** If an `ask`, `go` or `open` fills all 512 bytes with no newline, a copy with a blank added is too long, and counts as that station's hold. So a station ends each request with a newline, within the 512 bytes.
- **The server can't tell that its virtual machine was paused or restored.** Its clock may stop during a pause, so old gos would seem recent. A snapshot would bring back the poll as it then was, even one that has since been aborted. So stop the server before you do either.

## What's proved
The compiler proves these rules for any number of requests, however they're delayed, repeated or reordered. The numbers are those of the rules in NOTES.md.

- **Ready takes a recent go from all three stations.** A reply says ready or pouring exactly when the poll hasn't ended or been halted, and each station's latest counted vote is a recent go. So a station that falls silent takes both away within a lifetime. (1)
- **A late or repeated go is no fresher for it.** It never replaces a newer go, or undoes a hold that its station sent later. (2)
- **An abort from any station is final.** Every later reply about that poll says that it's aborted. Nor does a finished or canceled poll ever show ready or pouring again. (3)
- **No approval carries into a new poll.** Each station has to send a go that names that very poll. (4)
- **A hold or a go that runs out halts the pour, and only the supervisor can resume it.** That takes a start that was sent after the halt. A station's request that the server can't read counts as its hold. (7, 8)
- **No answer keeps a display on ready or pouring for too long.** Each one ends by the time that a go behind it runs out, and within 2 seconds of any hold or abort that arrives after it. (5)
- **Nobody can speak for anyone else.** A request counts only if it's signed with its own sender's key. Only the supervisor can open, start, finish or cancel a poll, or set its lifetime. (6, 9)

"Recent" has one exception. When the supervisor shortens a poll's lifetime, the gos still last as long as the answers that a display already has, which is up to 2 seconds more.

Much of the protocol below is proved too, including each request's outcome, the reply's fields and layout, and who gets a challenge and how long it lasts. A poll's lifetime never changes once it's set, and never applies in another poll (9). A copy of a request that got `not_started` or `busy` never takes effect (10). The server sends nothing but each request's own signed reply, to the address that asked. The exact claims are in src/specs/ for one request, in src/proofs/ for a series of them, and beside the code.

### Where the proofs stop
- A hold or an abort counts only once it has arrived and passed the signature check. One that's lost changes nothing, and the station's last go stands until it runs out.
- The rules are about the server's replies. A display that misses them can still show ready or pouring for up to 2 seconds, even after a hold, an abort or the end of the poll.
- Stations, displays and the supervisor's program aren't part of this program, and the rules depend on their following the protocol.
- The server trusts the runtime's HMAC, and that its own clock keeps time and never goes backward. It trusts the system's random numbers to make challenges that never repeat and can't be guessed, and ids that differ after a restart.

## What's only tested
- A properly signed request does pass the signature check, and its reply does get sent.
- Blanks after a signature don't hide a station's stop, or turn its `ask`, `go` or `open` into one, apart from the limit above.
- Polls' ids and the parties' names are written and read correctly, and each party's key comes from its own variable.
- The lifetime is 2 seconds by default, and a poll's own has to be from 500 to 60000 ms.
- The server won't start unless every key is set, is long enough and differs from the others, and the lifetime is in range.
- A restart brings back no poll or approval, and the log and the exit codes are as NOTES.md says.
- A flood doesn't grow the lists of challenges.

Tests also run the protocol over a network that loses, repeats and reorders datagrams, and judge each answer by what the crews and the supervisor really sent. A script runs the built server through floods, a whole pour and a change of lifetime. To check it all, run `stet prove --thorough` and then `stet test --thorough --scripts`.

## The protocol
This part is for the author of a station, a display or the supervisor's program.

### Requests and replies
A request is one datagram of up to 512 bytes, and gets one reply. Both are a line of ASCII words:

    SENDER TAG COMMAND SIGNATURE
    server TAG OUTCOME NAME=VALUE… SIGNATURE

SENDER is `supervisor`, `display`, `furnace`, `mold` or `crane`. TAG is any word of up to 64 printable ASCII characters that the sender has never used before. SIGNATURE is the HMAC-SHA-256, in hex, of all that comes before the last space, and its key is the text of the sender's key, or the bytes that it spells if it begins with `hex:` or `base64:`. A datagram that isn't properly signed gets no reply, and a client has to ignore a reply that isn't. Any request is safe to repeat.

| Command | From | What it does |
|-|-|-|
| `ask` | anyone | Reports on the current poll. |
| `open POLL POUR` | the supervisor | Opens a poll in place of POLL, which has to be the id in the latest reply. POUR is a name of up to 64 bytes. |
| `start POLL CHALLENGE` | the supervisor | Begins the pour, or resumes a halted one. If it's already pouring, this changes nothing, whatever the challenge. |
| `finish POLL` | the supervisor | Ends a poll that's pouring or halted. |
| `cancel POLL` | the supervisor | Ends POLL, whether or not it has started. |
| `lifetime POLL MS` | the supervisor | Sets how long gos and challenges last in POLL, once, though the supervisor's challenge never lasts over 2 seconds. MS is from 500 to 60000 milliseconds, in digits alone. Repeating the same number gets `ok`, and changes nothing. |
| `go POLL CHALLENGE` | a station | Approves POLL. |
| `hold` | a station | Withdraws its approval, and every challenge that it has been given. |
| `abort POLL` | a station | Ends POLL for good, even if it was finished or canceled. If that isn't the current poll, it counts as a hold. |

| Outcome | Meaning |
|-|-|
| `ok` | It's done. |
| `wrong_poll` | POLL isn't the current poll, or there's none to vote on. |
| `ended` | The go, start, finish, cancel or lifetime is for a poll that's finished, canceled or aborted. But a `finish` of a finished poll, or a `cancel` of a canceled one, gets `ok`. |
| `not_ready` | The start came while some station had no recent go. |
| `stale` | The challenge is unknown, has run out or was withdrawn. For a go, it may also be that it or a later one has been used. |
| `not_started` | The finish came before any start, or is a copy of one that did. |
| `busy` | The open would replace a poll that's pouring or halted, or is a copy of one that would have. |
| `already_set` | The poll's lifetime has been set to another number. |
| `forbidden` | This sender can't give that command. A station's `start`, `finish`, `cancel` or `lifetime` counts as a hold, but its `open` doesn't. |
| `malformed` | The command is missing or can't be read, or the datagram is over 512 bytes or isn't UTF-8. From a station, it counts as a hold. |

Whatever the outcome, the reply says how things now stand:

    poll=ID state=no_poll
    poll=ID pour=heat-42 state=waiting furnace=go mold=lapsed crane=hold
    poll=ID pour=heat-42 state=ready for_ms=1740 furnace=go mold=go crane=go
    poll=ID pour=heat-42 state=pouring for_ms=1740 furnace=go mold=go crane=go
    poll=ID pour=heat-42 state=halted by=crane why=hold furnace=go mold=go crane=go
    poll=ID pour=heat-42 state=finished halts=1
    poll=ID pour=heat-42 state=canceled
    poll=ID pour=heat-42 state=aborted by=mold

A poll is *open* until it's finished, canceled or aborted. A station that hasn't voted is `silent`, and one whose go has run out is `lapsed`. `for_ms` is the time until the first of the three gos runs out, or the lifetime, or 2000, whichever is least, and it's rounded down. If several stations abort, `by` names the first. Once a poll's lifetime has been set, every reply about it has `lifetime_ms=MS` straight after `pour`.

### Challenges
While a poll is open, a reply to a station also has `challenge=TOKEN`. So does a reply to the supervisor while the poll is ready, or is halted with all three approving.

A challenge is random, so a go that quotes one was sent after the server issued it. The go's lifetime runs from that moment, on the server's own steady clock, so a delay only shortens it. That clock is the time since its machine started, which goes on counting while the machine is suspended.

A go that counts uses up its challenge and all of that station's older ones. A go that's refused leaves the station's vote as it was. After a hold, a go needs a challenge that was issued after the hold arrived, so it can't be the older of the two.

### Breaks and halts
A *break* is any moment when some station has no recent go, even if no request arrives during it. Before the first start, a break only means waiting. After that it halts the pour. The poll stays halted until a new start, and never shows ready or waiting again.

`by` names the station that caused the break, and in a tie the first of furnace, mold and crane. `why` is `lapsed`, or `hold` for anything that counts as one. Neither changes during that halt. `halts` counts the times that the poll went from pouring to halted.

### A poll's own lifetime
The supervisor can set the lifetime of an open poll, and the next poll starts with the server's again. It applies at once to the gos and challenges that are already there, so the crews needn't approve again. A shorter one can halt the pour, if a go is already older than that. There are two exceptions:
- **A shorter lifetime doesn't cut off an answer that a display has been given,** since the display may hear nothing more. The approvals last until that answer's `for_ms` has run out, which is at most 2 seconds later. Until then, replies can say ready or pouring, and a start can succeed, on gos that are older than `lifetime_ms`. Those gos run out together, so a halt counts them as a tie. A hold or an abort still counts at once. For a short lifetime to apply throughout, set it before the poll is first ready.
- **A longer lifetime doesn't bring back a go or a challenge that has run out.** That station stays `lapsed` until its next go.

Only a display can rely on `for_ms` in that way. A shorter lifetime can cut off the one in a reply to a station or the supervisor.

### Writing a station
A station sends its crew's current vote several times in each lifetime, with the challenge from its latest reply, and keeps on while the poll is pouring or halted. Every 250 ms suits the default lifetime, and `lifetime_ms` says if the poll has another.

A go or an abort names the poll that the crew decided on. When the id changes, the station holds until the crew approves the new poll. It repeats an abort until a reply says `aborted` *of that poll*, since a late reply may be about an earlier one. If a reply shows another poll while the danger lasts, it aborts that too.

**A station's `malformed` request counts as its `hold`,** since the crew may have been trying to stop the pour. The server doesn't guess at the words, so `abort`, `hold gas-leak`, `HOLD`, `go POLL` and `ask now` all withdraw the station's approval and every challenge that it has been given. Only the outcome differs from the reply to a hold. The station can approve again, with the challenge in that reply or a later one. Such a request never ends the poll, even `abort POLL ladle-leak`, so an abort has to be exactly `abort POLL`.

**A datagram with no valid tag gets no reply,** but it's a hold too if its first word is a station's name and that station has signed it. Nothing is changed by one that's badly signed or names no sender. Anyone can add blanks after a signature, so a station's `ask`, `go` or `open` is ignored if it's over 512 bytes only by those, apart from one newline.

### Writing a display
A display asks at least every 250 ms, whatever the lifetime, and uses only the first reply to its latest question. It shows ready, beside the pour's name, for no more than `for_ms` from when it *sent* that question. So if the server or the network goes quiet, ready goes out by itself. A hold or an abort reaches the display with the next reply. If those are lost, ready still goes out within 2 seconds, since `for_ms` is never more than 2000.

**Pouring runs out just as ready does, and the display then has to show stop.** It shows pouring for no more than `for_ms` from when it sent the question. If no newer reply says pouring by then, it shows stop, without waiting to be told `halted`: the server or the network may be down while metal is moving. It shows stop at once if a reply says anything else of that pour, or is about another poll, as after a restart.

### Writing the supervisor's program
The supervisor starts with a challenge that it was given in this poll, with no break since. The challenge lasts 2 seconds or the lifetime, whichever is less, from the last reply that had it. A start that's held up for longer gets `stale`. While the program waits for a reply, it repeats the same start.

**The program mustn't answer a `stale` reply by itself,** though that reply has a new challenge. There may have been a break, and a person has to decide whether to carry on.

**A `finish` that got `not_started`, or an `open` that got `busy`, stays refused.** A copy, which has the same tag and command, gets that same outcome for as long as its poll is current, and changes nothing. So to try again, the supervisor uses a new tag. There's no limit on how many are remembered. Each takes up to about 250 bytes until the next poll is opened, and only the supervisor can add one.

Of the supervisor's commands, only a start has to be recent. Apart from those copies, a late `open`, `finish`, `cancel` or `lifetime` takes effect if it names the current poll and is allowed by then.
