# Notes

## Open questions
- **Is a station's `ask`, `go` or `open` a hold if it's over 512 bytes only by blanks after its signature?** The ticket says that any signed datagram of that size is. But those blanks aren't signed, so a stranger could add them to a copy and hold the station, against rule 9. So for now it's ignored, and any other command that's padded is a hold. One newline counts as the station's own, so an `ask`, `go` or `open` that fills all 512 bytes without one can still be padded into a hold.
- **Is a late abort logged if its poll was already aborted before it was replaced?** The ticket logs the first abort to arrive for that poll, and this one isn't the first. So for now it isn't, and the log names one station for each aborted poll.

## Rules that must always hold
1. Ready shows only while the furnace, the mold and the crane have each last voted go, and recently. A station that falls silent takes it away, and time counts even while the server's machine is asleep.
2. A go that's delayed or comes twice is no fresher for it, whatever the station's clock says.
3. A go never overrides a vote that its station sent later.
4. An abort from any station ends that poll for good, whatever arrives afterward, and even if the server restarts.
5. A new poll starts with no approvals, and a go for an old poll never counts in it.
6. A delayed or repeated answer never keeps a display on ready or pouring after the approvals behind it have run out.
7. A vote counts only if its own station signed it, and only the supervisor can open a poll.
8. Whatever a station signs in its own name and the server can't read counts as its hold, and never ends the poll. No poll is then ready or pouring until that station sends a go with a challenge that it was given since.
9. Nobody can put a station on hold with a message that the station didn't sign.
10. Pouring shows only if there's been no break since the server issued the challenge of the start that began or resumed it. So no late or repeated message restarts a halted pour. A *break* is any moment when some station has no recent go, even if no request arrives during it.
11. A poll that's finished, canceled or aborted never shows ready or pouring again.
12. Whatever takes ready away takes pouring away just as soon, and only the supervisor can start, finish or cancel.
13. Only the supervisor can set a poll's lifetime, and no late or repeated message changes one that's been set.
14. A lifetime that's set for one poll never applies in another.
15. No display shows ready or pouring more than 2 seconds after the server has heard a hold or an abort, unless approval has since been given again.
16. A copy of a `finish` that got `not_started`, or of an `open` that got `busy`, never takes effect.

## Other rules
- Every pour needs all three stations.
- A go lasts 2 seconds by default. The supervisor can set an open poll's own lifetime once, from 500 to 60000 ms. It applies at once to gos and challenges. But a shorter one never cuts off what a display was told, and a longer one never brings back a go or a challenge that has run out.
- A shorter lifetime can itself be a break, and halt the pour. A longer one never undoes a break.
- Only an answer to the display holds off a shorter lifetime, for 2 seconds at most. That covers a station's later gos too, until it holds.
- Every hold counts, even a late or a recorded one, and even in another poll or after a restart. So does a station's malformed request, its abort of an earlier poll, and its `start`, `finish`, `cancel` or `lifetime`. A pour that's held by mistake costs far less than a hold that's refused.
- Each party has its own key, and signs what it sends.
- The server isn't to be paused in a virtual machine or restored from a snapshot while it runs. It can't tell that this has happened, and rules 1, 2 and 4 suppose that it hasn't.
- An aborted pour can be polled again under the same name. That's a new poll, which every crew has to approve.
- There's one poll at a time. It ends with a finish, a cancel, an abort, the next poll or a restart, and in no other way. The next poll can't replace one that's pouring or halted.
- If several stations abort, the first to arrive is the one that's named. An abort overrides a finish or a cancel too.
- A halt names the station whose go ran out first, however late the server notices. A go that runs out just as a hold arrives comes before that hold.
- An abort in mid-pour ends the poll without halting it first.
- A station that asks again within 100 ms may get the same challenge, so its go can last that much less. So may the supervisor, whose challenge lasts 2 seconds or the lifetime, whichever is less, from the last reply that had it.
- The log has a line when a poll is opened, started, halted, finished, canceled or aborted, one with the number when its lifetime is set, and at most one every 10 seconds about a bad signature. A lapse's line waits for the next signed request.
- The first abort of the poll that the current one replaced logs `poll N aborted late by STATION`. No later one does, and nor does an abort of an older poll.
- The exit code is 0 after a stop signal, 2 for a bad option or key, and 1 if the server can't listen.
