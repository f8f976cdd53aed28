# Notes

## Rules that must always hold
1. Ready or pouring shows only while the furnace, the mold and the crane have each last voted go, and recently. A station that falls silent takes both away, and time counts even while the server's machine is asleep.
2. A go that's delayed or comes twice is no fresher for it, whatever the station's clock says, and it never overrides a vote that its station sent later.
3. A poll that's finished, canceled or aborted never shows ready or pouring again. An abort from any station ends that poll for good, whatever arrives afterward, and even if the server restarts.
4. A new poll starts with no approvals, and a go for an old poll never counts in it.
5. No answer, however it's delayed or repeated, keeps a display on ready or pouring after the approvals behind it have run out. Nor does a display show either more than 2 seconds after the server has heard a hold or an abort, unless approval has since been given again.
6. A vote counts only if its own station signed it, so nobody can put a station on hold with a message that the station didn't sign. Only the supervisor can open, start, finish or cancel.
7. Whatever a station signs in its own name and the server can't read counts as its hold, and never ends the poll. No poll is then ready or pouring until that station sends a go with a challenge that it was given since.
8. Pouring shows only if there's been no break since the server issued the challenge of the start that began or resumed it. So no late or repeated message restarts a halted pour. A *break* is any moment when some station has no recent go, even if no request arrives during it.
9. Only the supervisor can set a poll's lifetime. No late or repeated message changes one that's been set, and it never applies in another poll.
10. A copy of a `finish` that got `not_started`, or of an `open` that got `busy`, never takes effect.

Blanks after a signature aren't signed, so rule 6 comes before rule 7 for a station's `ask`, `go` or `open` that's too long only by those. It's ignored, and any other command that's padded is a hold. One newline counts as the station's own.

## Other rules
- Every hold counts, even a late or a recorded one, and even in another poll or after a restart. A pour that's held by mistake costs far less than a hold that's refused.
- There's one poll at a time. It ends with a finish, a cancel, an abort, the next poll or a restart, and in no other way.
- An aborted pour can be polled again under the same name. That's a new poll, which every crew has to approve.
- An abort in mid-pour ends the poll without halting it first.
- A halt names the station whose go ran out first, however late the server notices. A go that runs out just as a hold arrives comes before that hold. A longer lifetime never undoes a break.
- A display's answer that holds off a shorter lifetime covers a station's later gos too, until that station holds.
- A station that asks again within 100 ms may get the same challenge, so its go can last that much less. The supervisor may get the same one too, but loses no time by it.
- The log has a line when a poll is opened, started, halted, finished, canceled or aborted, one with the number when its lifetime is set, and at most one every 10 seconds about a bad signature. A lapse's line waits for the next signed request.
- The first abort of the poll that the current one replaced logs `poll N aborted late by STATION`. No later one does, even if the first came before the poll was replaced, and nor does an abort of an older poll.
- The exit code is 0 after a stop signal, 2 for a bad option or key, and 1 if the server can't listen.
