# Reviews

## 2027-01-06, at b783979
**No bug found.** Nothing that I saw goes against README.md or NOTES.md. The first point below does depart from the ticket.

### What I tried
All on the built server, over loopback:
- The ticket's seven cases, and README.md's pour.
- Lifetimes at both limits, with signs, zeros and other digits, and numbers that would wrap. Shorter and longer ones in mid-pour, with and without a display, and after a lapse. 300 races of eight lifetimes, in each of which just one was set.
- Late and repeated gos, holds, opens, finishes and lifetimes, and messages from before a restart.
- Wrong keys, short and long signatures, 512 and 513 bytes, two requests in one datagram, odd pour names, and 60,000 random signed commands, all of which were answered.
- Keys with spaces, newlines, `hex:` and `base64:`, and one key spelled two ways. IPv6, and a second server on the same port.
- A minute's flood at the longest lifetime (memory stayed near 2.5 MB), a log that nobody reads, and a 5.5 s pause or a stop signal under load.

### For the owner to decide
README.md or NOTES.md names each of these gaps. I saw each one happen, and each could hurt. The worst is first. P is the open poll.

1. **A shorter lifetime doesn't apply at once if a display has just been told ready or pouring.** The ticket says that it does. This is the first open question in NOTES.md, and since a display is always asking, it will be the usual case.
   - With `--lifetime 1m`, all approve and fall silent, the supervisor starts, a display asks, and `lifetime P 500` gets `ok`. New answers went on saying `lifetime_ms=500 state=pouring` and `go` for all three **for 60 s**. By the ticket, the pour halts at 0.5 s. With the default lifetime, the wait is at most 2 s. No reply says that the 500 isn't yet in force.
   - It can happen while the poll is `waiting`. All approve, a display asks, the crane holds, and `lifetime P 500` gets `ok`. After 1.5 s the crane approves, and `start` got `state=pouring`, though the other two gos were 1.5 s old. So README.md's "set it before the poll is ready" has to mean before it's *first* ready.
   - The halt can name a station that wasn't the first to fall silent. The crane approves, and 0.2 s later the other two do. The supervisor starts, a display asks, and the lifetime is set to 500. All three gos then run out together, and the halt said `by=furnace`. With 2000 or 500 throughout, it said `by=crane`.

   Should the ticket's "at once" win, at the cost that a display that hears nothing more shows pouring for what's left of its old answer?
2. **A refused `finish` or `open` can take effect later.** A `finish P` got `not_started`. The pour was then started, and a copy of that datagram got `ok state=finished halts=0` in mid-pour, which can't be resumed. A copy of an `open` that had got `busy` then replaced the poll, so the mold's `abort P` got `wrong_poll`. The network can deliver such a copy, and so can anyone who overheard it. Should these two need a challenge, as `start` does?
3. **A late `lifetime` counts however old it is, and can't be corrected.** A `lifetime P 60000` that was held back until mid-pour gave three silent stations 58 s more, and `lifetime P 500` then got `already_set`. So a supervisor who gets no reply and then picks another number may be left with the first. The ticket allows this, and the reply does give the number.
4. **A signed hold or abort is ignored if it isn't UTF-8 or is over 512 bytes.** The crane's `hold fuité` in UTF-8 counts as a hold. In Latin-1 it got no reply, and the display still got `state=pouring`. An `abort P` with a 500-byte reason left the poll ready. Only the go's running out then stops the pour, which can now take a minute. Should anything that a station has signed count as its hold?

You've already settled that a recorded hold counts, and that `abort P reason` is only a hold. Both work as NOTES.md says.

## 2027-01-06, at 497d13f
**No bug found.** I looked where the review above didn't. The code is the same, so its four points still stand.

### What I tried
All on the built server, over loopback:
- A separate model of the rules, which kept the two exceptions for a poll's own lifetime. It judged 200,000 replies to random requests on the real clock, with lapses, repeats, old challenges and messages for earlier polls, and the log lines of 1,400 polls. None differed. A run was cut short if it came within 12 ms of a deadline, so this says nothing of the exact edges.
- A kill and a restart under load, and then every earlier datagram again, both before and after a new poll was opened. 48 pauses of 6 s in mid-pour, under load, each of which ended in a halt.
- Floods of forged and of recorded requests in mid-pour, and a reply sent back to the server.
- Other spellings of a poll's id, numbers at the 64-bit limits, a missing tag, tabs, CR LF, NUL, and pour names such as `state=ready`.
- Keys in files, of 2,048 and 2,049 bytes, and two that differ but give the same HMAC, which are refused. Odd values of `--lifetime` and `--listen`.
- Output to a full disk, a closed pipe, and a terminal that's stopped or hung up. Other signals.

I didn't try a real suspend, an address other than loopback, or the runtime's sets of keys for rotation.

### For the owner to decide
I saw each of these happen. The worst is first. P is the open poll.

1. **A long lifetime also lets a display miss an abort for that long.** After `lifetime P 60000`, a display got `state=pouring for_ms=59997`, and the crane aborted at once. If the display's later replies are lost, README.md lets it show pouring for that whole minute. README.md names this gap, but a supervisor who lengthens the lifetime because of a bad network is the one who's likeliest to meet it. Should `for_ms` be capped, or a display show stop after a few unanswered questions?
2. **A start that the supervisor has given up on can begin the pour up to a minute later.** A `start P C` was held back under the default lifetime. A second later the supervisor sent `lifetime P 60000`, and the stations kept approving. The start arrived 56 s after it was sent, and got `ok state=pouring`. The ticket asks for this. But the supervisor can't withdraw a start, except by canceling the poll or having a station hold.
3. **A stranger with no key can halt a pour by flooding the port.** Two processes sent badly signed requests as fast as they could, while the stations sent go every 250 ms. 99 of 360 gos got no reply, and after 24 s the pour was `halted by=furnace why=lapsed`. With no flood, all 360 were answered. Halting is the safe side, but a hold or an abort can be lost in the same way. Should README.md say to keep strangers off the network?
4. **A key in a file silently wins over the one in the environment.** With a file `CRANE_KEY` in the folder that `STET_KEYS` names, and another key in the variable `CRANE_KEY`, the file's key was accepted and the variable's wasn't. The server gave no warning at the start. The runtime's docs say that the folder is /run/secrets by default. README.md mentions only the variables, so someone who replaces a leaked key there could leave the old one working.
5. **A late abort leaves no trace once the next poll is open.** After `finish P` and `open P heat-43`, the mold's `abort P` got `wrong_poll` and counted as a hold, as README.md says. But the log has no line for it, and its last word on that pour is `finished`. A crew that sees a runout late has to abort the new poll for anyone to be told.

Two smaller things:
- A recorded `ask` from a display, even one from before the poll was opened, holds off a shorter lifetime just as a live display does (point 1 of the review above). So anyone who overheard one can cause that delay.
- If standard output is full or closed, the server works, but exits with 101 after a stop signal, where NOTES.md says 0. That's the runtime's way of reporting lost output, so I don't count it as a bug.
