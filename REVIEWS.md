# Reviews

## 2027-01-09, at bccdad1
Two bugs, and both need an unusual server. All of this was seen in the built program, with servers made from demo/game.py.

### Bugs
**1. Two holders are taken for one if their names differ only in half an emoji, and an honest player loses units.** A server that cuts names at a UTF-16 length, as Java and JavaScript do, writes such names. JSON's grammar allows them, and PROTOCOL.md puts no limit on names.
- Input: the list has 5 copies at event 1 of eu, and the run has `--by-holder`. Every stack is named `s1`, and the history has the two escapes just as they're written here:
  1. `"x\ud83d"` gains 5 ore.
  2. `"x\ud83c"` gains 5 ore.
  3. `"x\ud83d"` moves 5 to `cy`.
  4. `"x\ud83c"` moves 5 to `dee`.
- Right answer: Cy loses 5 and Dee loses nothing, as happens with the names `x1` and `x2`. Refusing that history would also keep rule 3 of NOTES.md.
- What it did: it took Dee's 5 honest ore, left Cy's 5 copies in the game, printed `eu dee 5 0 0 clear` and `The recall is finished.`, and exited with 0.
- One such name is enough to escape the recall. When `"ann\ud83d"` held 2 copies, each round froze `"ann\ufffd"`, who is someone else. The copies stayed outstanding, as "the inventory doesn't match the history".

**2. A round isn't given up if the freezes' last tries time out while connecting.**
- Input: eu has 8 holders with 1 copy each, and the run has `--at-once 1 --rounds 1`. The server has one thread and a listen queue of 5. It stalls for 6.6 s on each new freeze and never answers it, while 8 other connections fill its queue. So a freeze's first try times out waiting for an answer, and its last times out connecting. Histories and releases are answered.
- Right answer: 3 freezes, and then "its freezes aren't being answered" in the report. NOTES.md says that a freeze has timed out if the last of its tries ran out of time, and README.md that three in a row end the round. That's what happens, in 20 s, without the 8 other connections.
- What it did: it asked for all 8 freezes, took 58 s, and listed no server with a problem. Each holder's reason was "an earlier attempt got no response or a status such as 503, and no later one succeeded". At that rate, a round of 2,196 holders would take over four hours.

### For the owner to decide
These may be deliberate, but each could hurt someone.
1. **A short list can get "finished" and exit code 0, with no warning at all.** One run removed Ann's copies, and a second listed only Bob's. That's caught, until one hat arrives on another server from a server that isn't listed. Then the report shows neither the unexplained removal nor that the check was skipped. A server that's down has the same effect, though it's listed under problems.
2. **The table can miss a player who kept the proceeds.** Ann refined 10 copies into 1,000 dust, and passed 500 to Mal one at a time, who used them up. Each stood for 0 copies, so the table has `eu ann 10 0 0 clear` and no row for Mal, and Consumed is 0. Only the report by event shows him.
3. **`clear` doesn't always mean that we're done with a player.** Bob was `clear` while he held 5 copies that came from a server that was down. They were in that server's `?` row.
4. **A server whose removals hang is never given up on.** Each of 24 holders was frozen ten times, for over 6 s each time. The run took 206 s and listed no server with a problem. At that rate, 2,196 holders would take nearly five hours.
5. **A server has 2 s to answer a freeze,** which no document says and no option changes. From one that took 2.2 s, nothing was ever removed.
6. **One holder can stop a server's recall.** When only the first holder's release kept failing, with `--at-once 1`, the other 39 were never visited. An inventory over 16 MiB also keeps its copies. Both are reported.
7. **"The recall is finished." can follow a warning.** It did with a holder who may still be frozen (open question 2 in NOTES.md). It also did, with exit code 0, after a server's history went back to before the removal, as after a restore from backup. That server broke PROTOCOL.md, and was listed under problems.
8. **Different names can look alike in the text reports:** `ann` with and without a space after it, or names that differ only in a control character or a direction mark.

### Tried, with nothing wrong
- 120 generated games with players still playing, 12% of requests lost or failed, and two runs at once. Some had a signal, or an earlier run with half of the list. After a last run, no honest unit had been taken, no traced unit was left, and the total removed was right.
- Pages of exactly 16 MiB; gzip, chunked and HTTP/1.0 replies; dropped connections; addresses with a path; and unknown fields of many kinds.
- Odd names, the order of ties, bad and extreme options, a missing or wrong token, a server that's listed twice, and an inventory that differs from its history.
- A piece reforged 500,000 times, one traded or sent after each of 80,000 reforgings, and 5,000 freezes at once.
- Ten rounds on 2 million events took 21 s with their pauses, and 35 s once a unit had come from a server that isn't listed.

## 2027-01-09, a second look, at 9dc9200
This looked where the review above didn't: many servers, slow links, https, and the operator's own mistakes. It found two more bugs. Both need a game with many servers, and neither takes an honest unit or reports a false success. All of this was seen in the built program. The code hasn't changed since the review above, so its findings stand.

### Bugs
**1. Healthy servers with large pages crowd each other out, so nothing is ever recalled.**
- Input: 12 servers that keep to PROTOCOL.md. On each, Ann gains 5 copies at event 1, and 149,999 honest gains follow. Each serves its history as one page of 15.5 MB, without gzip, which is within the 16 MiB allowed. They share the operator's link of 100 Mbit/s.
- Right answer: all 60 copies are removed, in about 15 s, which is how long the link needs for 186 MB. That's what happens when the same servers use pages of 5,000 events. With the large pages and only 6 servers, it takes 8 s.
- What it did: it ran for 624 s, downloaded 7.5 GB, read no event and removed nothing. It listed all 12 servers under problems, as "the call's timeout (10 s by default) ran out", and exited with 1. No option changes that limit, and no document gives it.
- One such server is enough on a link of 10 Mbit/s, where a dry run read nothing.

**2. One misspelling in the list of copies turns seconds of work into minutes, and Ctrl-C then gets no report.**
- Input: 100 servers have 2 million events and 100,000 players in all. Nearly all events are trades, and 2% are a `send` or a `receive` between servers picked at random. Each server's last event is a gain of 5 `ore`, as the duplication was recent. The list has those 100 gains, but spells the item `Ore`. The run has `--dry-run`.
- Right answer: within seconds, a report that each history contradicts the list. With `ore`, the whole run takes 2 s.
- What it did: it gave that report after 130 s of computing, with nothing printed meanwhile. It took 7 s with the same events spread over 3 servers, 50 s over 30, and 253 s over 250. With 100 servers and no transfers, it took 17 s.
- With Ctrl-C after 5 s, it computed for another minute, and ended with "the grace period after a signal ran out" and no report. README.md says that it reports after Ctrl-C.

### For the owner to decide
1. **A history that lags at all can stop every removal on a busy server.** One lagged by 100 ms, with 100 events a second, and its freezes gave the server's latest event as `last_event`, as PROTOCOL.md allows. All 50 holders were frozen ten times, nothing was removed, and no server was listed with a problem. NOTES.md expects lag, but PROTOCOL.md doesn't say whether it's allowed.
2. **`--by-holder` hides why someone is `pending`.** When every removal got 403, each holder was frozen ten times, and neither the report nor standard error told of a refusal. A holder whose removal was accepted, but isn't in the history yet, looks just the same. NOTES.md says that the report tells of such a removal, and only the report by event does.
3. **A rate limit without `Retry-After` cuts every round short.** At 100 requests a second, with 429 for the rest, ten rounds removed 397 of 2,196 copies, and no server was listed with a problem. With `Retry-After: 1`, one round removed them all.
4. **A server whose history hangs holds up all the others.** It had no copies, yet the first freeze elsewhere came after 30 s, and the report after 60 s. When it had one copy, the run took 595 s, though the other servers were done in the first round.
5. **A server that writes an empty list as `null`, as Go does, becomes unreadable.** The recall can bring that on itself: after it took apart a sword made only of copies, that event had `"refunds": null`, and the history couldn't be read past it. One event of an unknown `type` also loses its whole page. Both are reported, and PROTOCOL.md allows neither.
6. **A release counts as confirmed on a 200, where PROTOCOL.md has 204.** When a maintenance page answered the releases, the report said "No inventory was left frozen.", and the exit code was 0, with two holders still frozen for the rest of their 10 s.
7. **Ctrl-\ (SIGQUIT) is as good as a kill,** which README.md doesn't say. It left 8 holders frozen for the rest of their 10 s, and named none.

### Tried, with nothing wrong
- With a true list: 250 servers with 3 million players took 33 s, and with 10 million events 18 s. No freeze lasted 2 s.
- https, with a trusted and an untrusted certificate. SIGINT, SIGTERM and SIGHUP sent to the whole process group, and the last two to the TLS helper as well, left nobody frozen.
- `nohup`, a stop of 12 s in mid-round, a second run straight after a kill, and a limit of 64 open files with `--at-once 200`.
- Releases answered with 302, 303, 307 or 404, whose holders were all named, and names that aren't UTF-8, whose history was refused.
- Input files that are piped, linked, empty, cut short, doubled or swapped, or begin with a byte-order mark. The JSON report given as the list. A full or closed standard output or error.
