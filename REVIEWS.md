# Reviews

## 2027-01-09, at bccdad1
Two bugs, and both need an unusual server. All of this was seen in the built program, with servers made from demo/game.py.

### Bugs
**1. Two holders are taken for one if their names differ only in half an emoji, and an honest player loses units.** A server that cuts names at a UTF-16 length, as Java and JavaScript do, writes such names. JSON's grammar allows them, and PROTOCOL.md puts no limit on names.
- Input: the list has 5 copies at event 1 of eu, and the run has `--by-holder`. Every stack is named `s1`, and the history has the two escapes just as they're written here:
  1. `"x\ud83d"` gains 5 ore.
  2. `"x\ud83c"` gains 5 ore.
  3. `"x\ud83d"` moves 5 to `cy`.
  4. `"x\ud83c"` moves 5 to `dee`.
- Right answer: Cy loses 5 and Dee loses nothing, as happens with the names `x1` and `x2`. Refusing that history would also keep rule 3 of NOTES.md.
- What it did: it took Dee's 5 honest ore, left Cy's 5 copies in the game, printed `eu dee 5 0 0 clear` and `The recall is finished.`, and exited with 0.
- One such name is enough to escape the recall. When `"ann\ud83d"` held 2 copies, each round froze `"ann\ufffd"`, who is someone else. The copies stayed outstanding, as "the inventory doesn't match the history".

**2. A round isn't given up if the freezes' last tries time out while connecting.**
- Input: eu has 8 holders with 1 copy each, and the run has `--at-once 1 --rounds 1`. The server has one thread and a listen queue of 5. It stalls for 6.6 s on each new freeze and never answers it, while 8 other connections fill its queue. So a freeze's first try times out waiting for an answer, and its last times out connecting. Histories and releases are answered.
- Right answer: 3 freezes, and then "its freezes aren't being answered" in the report. NOTES.md says that a freeze has timed out if the last of its tries ran out of time, and README.md that three in a row end the round. That's what happens, in 20 s, without the 8 other connections.
- What it did: it asked for all 8 freezes, took 58 s, and listed no server with a problem. Each holder's reason was "an earlier attempt got no response or a status such as 503, and no later one succeeded". At that rate, a round of 2,196 holders would take over four hours.

### For the owner to decide
These may be deliberate, but each could hurt someone.
1. **A short list can get "finished" and exit code 0, with no warning at all.** One run removed Ann's copies, and a second listed only Bob's. That's caught, until one hat arrives on another server from a server that isn't listed. Then the report shows neither the unexplained removal nor that the check was skipped. A server that's down has the same effect, though it's listed under problems.
2. **The table can miss a player who kept the proceeds.** Ann refined 10 copies into 1,000 dust, and passed 500 to Mal one at a time, who used them up. Each stood for 0 copies, so the table has `eu ann 10 0 0 clear` and no row for Mal, and Consumed is 0. Only the report by event shows him.
3. **`clear` doesn't always mean that we're done with a player.** Bob was `clear` while he held 5 copies that came from a server that was down. They were in that server's `?` row.
4. **A server whose removals hang is never given up on.** Each of 24 holders was frozen ten times, for over 6 s each time. The run took 206 s and listed no server with a problem. At that rate, 2,196 holders would take nearly five hours.
5. **A server has 2 s to answer a freeze,** which no document says and no option changes. From one that took 2.2 s, nothing was ever removed.
6. **One holder can stop a server's recall.** When only the first holder's release kept failing, with `--at-once 1`, the other 39 were never visited. An inventory over 16 MiB also keeps its copies. Both are reported.
7. **"The recall is finished." can follow a warning.** It did with a holder who may still be frozen (open question 2 in NOTES.md). It also did, with exit code 0, after a server's history went back to before the removal, as after a restore from backup. That server broke PROTOCOL.md, and was listed under problems.
8. **Different names can look alike in the text reports:** `ann` with and without a space after it, or names that differ only in a control character or a direction mark.

### Tried, with nothing wrong
- 120 generated games with players still playing, 12% of requests lost or failed, and two runs at once. Some had a signal, or an earlier run with half of the list. After a last run, no honest unit had been taken, no traced unit was left, and the total removed was right.
- Pages of exactly 16 MiB; gzip, chunked and HTTP/1.0 replies; dropped connections; addresses with a path; and unknown fields of many kinds.
- Odd names, the order of ties, bad and extreme options, a missing or wrong token, a server that's listed twice, and an inventory that differs from its history.
- A piece reforged 500,000 times, one traded or sent after each of 80,000 reforgings, and 5,000 freezes at once.
- Ten rounds on 2 million events took 21 s with their pauses, and 35 s once a unit had come from a server that isn't listed.
