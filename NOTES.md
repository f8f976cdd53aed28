# Notes

## Open questions
- **How recent is "recent"?** The spec gives no number. A go lasts 2 seconds unless the server is started with another lifetime. Someone who knows the foundry should choose it.
- **Can a pour need fewer than three stations?** The spec speaks of "every required station", and also says that all three must agree. Every poll requires all three.
- **Can two pours be polled at once?** There's one furnace, one mold and one crane, so there's one poll at a time, and opening a poll ends the one before it.
- **Should a late hold override a newer go?** The spec only forbids the reverse. The server can't tell a late hold from a new one without trusting the station, so every hold counts. A late one takes ready away until that station's next go gets through.
- **Should a recorded hold still count?** It does, for as long as the key is the same, even in another poll or after a restart, and a recorded abort of an earlier poll counts as a hold. So someone who has overheard one can keep ready off without a key, as a flood can too. Neither can put it on. The alternative is to make a hold quote a challenge, and then a real one could be refused.
- **Who may speak for a station?** The spec doesn't say, and anyone can forge a UDP sender. So each party has a key, and signs what it sends.
- **Should a poll survive a restart?** It doesn't. The supervisor has to open another.
- **Will the server run in a virtual machine that's paused or restored from a snapshot?** It can't tell if its clock and memory were stopped or put back, so rules 1, 2 and 4 suppose not. If so, the server has to be stopped first.

## Rules that must always hold
1. Ready shows only while the furnace, the mold and the crane have each last voted go, and recently. A station that falls silent takes it away, and time counts even while the server's machine is asleep.
2. A go that's delayed or comes twice is no fresher for it, whatever the station's clock says.
3. A go never overrides a vote that its station sent later.
4. An abort from any station ends that poll for good, whatever arrives afterward, and even if the server restarts.
5. A new poll starts with no approvals, and a go for an old poll never counts in it.
6. A delayed or repeated answer never keeps a display on ready after the approvals behind it have run out.
7. A vote counts only if its own station signed it, and only the supervisor can open a poll.
8. A station's request that's answered `malformed` counts as its hold, and never ends the poll. No poll is then ready until that station sends a go with a challenge that it was given in that reply or later.
9. Nobody can put a station on hold with a message that the station didn't sign.

## Other rules
- An aborted pour can be polled again under the same name. That's a new poll, which every crew has to approve.
- A poll has no end but an abort, the next poll or a restart.
- If several stations abort, the first to arrive is the one that's named.
- A station that asks again within 100 ms may get the same challenge, so its go can last that much less.
- The log has a line when a poll is opened or aborted, and at most one every 10 seconds about a bad signature.
- The exit code is 0 after a stop signal, 2 for a bad option or key, and 1 if the server can't listen.
