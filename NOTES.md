# Notes

## Rules that always hold
1. **Every copy is accounted for.** Removed, consumed and outstanding copies add up exactly to the number duplicated, and each column of the table by holder adds up exactly to its total.
2. **Honest units leave a mixed stack first.** Traced units, which are copies or were refined from traced units, leave only when no honest unit is left. That holds in refining too.
3. **I never lose more units than were traced to me,** even if a request is repeated, a server is down, or the command runs twice or twice at once.
4. **If my equipment is taken apart, I get every honest ingredient back.**
5. **Nothing is taken from me unless my inventory is frozen and holds what the trace says,** however long its history was waited for.
6. **I'm not left frozen in silence.** When the command stops, every inventory that it froze is released or named in the report.
7. **I'm not told that all is well** while a traced unit remains, even one that stands for 0 copies, or if complete histories show that my list omits copies recalled before.
8. **A list that has all the earlier lists' copies never gets a removal called unexplained.**
9. **I never lose a refined unit unless it was refined wholly from traced units.**
10. **`--by-holder` never changes who is frozen or what is taken.**
11. **I'm never frozen, and never lose anything, in place of someone with another name.**
12. **Nobody is called `clear` while a missing history could be hiding their traced units.**

## Other rules
### Taking units
- A holder who moved just before the freeze is traced again while frozen, and loses only the traced units that are still there. If any stack with traced units then differs from the history, nothing is taken from that holder in that round.
- A piece of equipment may be an ingredient of another. It's taken apart one craft at a time, all in one request. So the report has a line for each craft, and a line has 0 copies if they were all in an inner piece, which the next lines take apart. Honest equipment that was an ingredient comes back whole.
- A copy counts as removed only once a history shows it. Until then it's outstanding, and the report says that a removal was sent, even if the history lags or a later visit fails. Its holder may be frozen again meanwhile, and nothing more is taken.
- A refining's Consumed line names the item that went in, and the holder that it came from.

### Histories
- Units that came from a server whose history can't be read, or that isn't listed, count as honest until it can be. Any traced units among them are outstanding where they were last seen.
- Nobody is frozen on a server whose history can't be read. If a read fails in mid-round, it's tried again before the next freeze, and a second failure ends that server's round. One whose history is impossible, or contradicts the list of copies, is left alone for the rest of the run. The other servers carry on.
- If two histories disagree about a transfer, it's the one with the arrival that counts as impossible. If real transfers wait for each other in a circle, one server in that circle is blamed, as there's no telling which is wrong.
- A page's 10 seconds start again each time that another 100,000 bytes of it have come, counted once any gzip is undone.
- If an arrival has been read but its `send` on a listed server hasn't, as when it was made during the run, those units are in doubt, and so is every stack that they're mixed or refined into.
- An inner piece that a dismantling kept back counts as an honest ingredient if anything honest went into it, however deep.

### Rounds and freezes
- A round gets somewhere, and so isn't followed by a pause, if it leaves fewer copies outstanding, or more lines under Removed and Consumed. The count that's logged for each round is of copies, so it may be 0.
- After a release fails, that server gets no more freezes until all of its releases are confirmed. They're tried again at the start of each later round, and before the command stops. A freeze whose release wasn't confirmed is named even if it may never have begun, or has run out.
- A freeze has timed out in just two cases. One is that the last of its tries ran out of time, whether connecting, waiting or partway through the answer, which a status such as 504, or a refused or broken connection, doesn't do. The other is that the history, which is asked every 100 ms, has a `head` short of `last_event` 2 seconds after the freeze's answer. A read that's under way then may finish, and the pages may take longer to read. If a read fails, the history is unreadable, and that isn't a timeout.
- A server that's been given up on stays so, for the same reason, until a new round begins there. The freezes that were under way don't change that, and nor does a round in which nobody on it could be picked, as when a release is unconfirmed.

### The report
- The table by holder has one row for each name on each server, and copies in transit count for their sender. A server's listed copies that were never reached share a `?` row, apart from any holder who's really named `?`. A holder has a row if they're `pending`, even with all zeros, or if any of their columns has a copy. With no rows, the table and its title are left out. An unexplained removal changes nobody's status, as there's no telling who has the copies that may remain.
- Rows are ordered by their copies over all three columns. Ties go by server and then by holder, in byte order, with a server's `?` row last. Half an emoji goes where a backslash would, after any real one.
