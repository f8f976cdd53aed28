# Reviews

## 2027-01-06, at b783979
**No bug found.** Nothing that I saw goes against README.md or NOTES.md. The first point below does depart from the ticket.

### What I tried
All on the built server, over loopback:
- The ticket's seven cases, and README.md's pour.
- Lifetimes at both limits, with signs, zeros and other digits, and numbers that would wrap. Shorter and longer ones in mid-pour, with and without a display, and after a lapse. 300 races of eight lifetimes, in each of which just one was set.
- Late and repeated gos, holds, opens, finishes and lifetimes, and messages from before a restart.
- Wrong keys, short and long signatures, 512 and 513 bytes, two requests in one datagram, odd pour names, and 60,000 random signed commands, all of which were answered.
- Keys with spaces, newlines, `hex:` and `base64:`, and one key spelled two ways. IPv6, and a second server on the same port.
- A minute's flood at the longest lifetime (memory stayed near 2.5 MB), a log that nobody reads, and a 5.5 s pause or a stop signal under load.

### For the owner to decide
README.md or NOTES.md names each of these gaps. I saw each one happen, and each could hurt. The worst is first. P is the open poll.

1. **A shorter lifetime doesn't apply at once if a display has just been told ready or pouring.** The ticket says that it does. This is the first open question in NOTES.md, and since a display is always asking, it will be the usual case.
   - With `--lifetime 1m`, all approve and fall silent, the supervisor starts, a display asks, and `lifetime P 500` gets `ok`. New answers went on saying `lifetime_ms=500 state=pouring` and `go` for all three **for 60 s**. By the ticket, the pour halts at 0.5 s. With the default lifetime, the wait is at most 2 s. No reply says that the 500 isn't yet in force.
   - It can happen while the poll is `waiting`. All approve, a display asks, the crane holds, and `lifetime P 500` gets `ok`. After 1.5 s the crane approves, and `start` got `state=pouring`, though the other two gos were 1.5 s old. So README.md's "set it before the poll is ready" has to mean before it's *first* ready.
   - The halt can name a station that wasn't the first to fall silent. The crane approves, and 0.2 s later the other two do. The supervisor starts, a display asks, and the lifetime is set to 500. All three gos then run out together, and the halt said `by=furnace`. With 2000 or 500 throughout, it said `by=crane`.

   Should the ticket's "at once" win, at the cost that a display that hears nothing more shows pouring for what's left of its old answer?
2. **A refused `finish` or `open` can take effect later.** A `finish P` got `not_started`. The pour was then started, and a copy of that datagram got `ok state=finished halts=0` in mid-pour, which can't be resumed. A copy of an `open` that had got `busy` then replaced the poll, so the mold's `abort P` got `wrong_poll`. The network can deliver such a copy, and so can anyone who overheard it. Should these two need a challenge, as `start` does?
3. **A late `lifetime` counts however old it is, and can't be corrected.** A `lifetime P 60000` that was held back until mid-pour gave three silent stations 58 s more, and `lifetime P 500` then got `already_set`. So a supervisor who gets no reply and then picks another number may be left with the first. The ticket allows this, and the reply does give the number.
4. **A signed hold or abort is ignored if it isn't UTF-8 or is over 512 bytes.** The crane's `hold fuité` in UTF-8 counts as a hold. In Latin-1 it got no reply, and the display still got `state=pouring`. An `abort P` with a 500-byte reason left the poll ready. Only the go's running out then stops the pour, which can now take a minute. Should anything that a station has signed count as its hold?

You've already settled that a recorded hold counts, and that `abort P reason` is only a hold. Both work as NOTES.md says.
