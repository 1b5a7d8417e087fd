# Notes

## Open questions
1. **How should copies of an item whose name has half an emoji be listed?** For now they can't be. The list of copies is read as before, so a half there is bad input, and U+FFFD in its place names another item, which contradicts the history. Such items are traced and recalled as usual if they were crafted or refined from listed copies.
2. **Is a history that lags a missing one, under rule 15?** For now it isn't, as the ticket gives `unsure` only for histories that are unreadable, impossible or unlisted. So a `clear` player may have traced units that reached them after the last event that their server, or the sender's, showed. Those units are outstanding for whoever had them before.

## Rules that always hold
1. **Every copy is accounted for.** Removed, consumed and outstanding copies add up exactly to the number duplicated.
2. **Honest units leave a mixed stack first.** Traced units, which are copies or were refined from traced units, leave only when no honest unit is left. That holds in refining too.
3. **I never lose more units than were traced to me,** even if a request is repeated, a server is down, or the command runs twice or twice at once.
4. **If my equipment is taken apart, I get every honest ingredient back.**
5. **Nothing is taken from me unless my inventory is frozen and holds what the trace says.**
6. **I'm not left frozen in silence.** When the command stops, every inventory that it froze is released or named in the report.
7. **If complete histories show that my list omits copies recalled before, I'm not told that all is well.**
8. **A list that has all the earlier lists' copies never gets a removal called unexplained.**
9. **I never lose a refined unit unless it was refined wholly from traced units.**
10. **I'm not told that all is well while a traced unit remains,** even one that stands for 0 copies.
11. **Each column of the table by holder adds up exactly to its total.**
12. **`--by-holder` never changes who is frozen or what is taken.**
13. **I'm never frozen, and never lose anything, in place of someone with another name.**
14. **Waiting for a history never weakens the check before a removal.**
15. **Nobody is called `clear` while a missing history could be hiding their traced units.**

## Other rules
- A buyer isn't paid back. Traced units are taken from whoever holds them, and neither trades nor refining are undone. The report says who lost what.
- A craft makes one piece of equipment, which may be an ingredient of another.
- A holder who moved just before the freeze is traced again while frozen, and loses only the traced units that are still there.
- If any stack with traced units differs from the history, nothing is taken from that holder in that round.
- Equipment is taken apart one craft at a time, all in one request. So the report has a line for each craft, and a line has 0 copies if they were all in an inner piece, which the next lines take apart. Honest equipment that was an ingredient comes back whole.
- Copies in equipment that was used up or refined count as consumed, and nothing is taken in their place.
- A refining's Consumed line names the item that went in, and the holder that it came from.
- A round gets somewhere, and so isn't followed by a pause, if it leaves fewer copies outstanding, or more lines under Removed and Consumed. The count that's logged for each round is of copies, so it may be 0.
- Units that came from a server whose history can't be read, or that isn't listed, count as honest until it can be. Any traced units among them are outstanding where they were last seen.
- Nobody is frozen on a server whose history can't be read. If a read fails in mid-round, it's tried again before the next freeze, and a second failure ends that server's round. One whose history is impossible, or contradicts the list of copies, is left alone for the rest of the run. The other servers carry on.
- If two histories disagree about a transfer, it's the one with the arrival that counts as impossible. If real transfers wait for each other in a circle, one server in that circle is blamed, as there's no telling which is wrong.
- After a release fails, that server gets no more freezes in that round. The release is tried again at the start of each later round, and before the command stops. So freezes there only resume once all of its releases are confirmed.
- A page's 10 seconds start again each time that another 100,000 bytes of it have come, counted once any gzip is undone.
- A freeze has timed out if the last of its tries ran out of time, whether connecting, waiting or partway through the answer. The earlier tries don't matter. A status such as 504 is an answer. A connection that's refused or broken isn't a timeout, and starts the count again, as an answer does.
- A history's 2 seconds run from the freeze's answer, and it's asked every 100 ms. It has reached `last_event` once its `head` has, even if the pages take longer to read, and a read that's under way after 2 seconds may finish. A read that fails isn't lag: the history is unreadable, and the count of timeouts starts again.
- A holder whose removal isn't in a lagging history by the next round may be frozen again, and nothing more is taken.
- A round that's been given up stays so, and for the same reason, whatever comes of the freezes that were under way.
- A round in which nobody on a server could be picked, as when a release is unconfirmed, doesn't count as that server's latest. So the report still says that its freezes aren't being answered, or that its history lags.
- A freeze whose release wasn't confirmed is named even if it may never have begun, or has run out.
- A copy counts as removed only once a history shows it. Until then it's outstanding, and the report says that a removal was sent, even if the history lags or a later visit fails.
- If an arrival has been read but its `send` on a listed server hasn't, as when it was made during the run, those units are in doubt, and so is every stack that they're mixed or refined into. A removal of such units isn't called unexplained. Every other removal is judged as usual.
- Once units have arrived from a server that isn't listed, even during the run, no removal is named as unexplained.
- An inner piece that a dismantling kept back counts as an honest ingredient if anything honest went into it, however deep.
- In the table by holder, the same name on two servers is two holders, and copies in transit count for their sender. A server's listed copies that were never reached share its `?` row. A holder who's really named `?` has a row apart from that one.
- Rows with the most copies, over all three columns, come first. Ties go by server and then by holder, in byte order, with a server's `?` row last.
- A holder whose removed and consumed units all stood for 0 copies, and who has no traced unit left, has no row. With no rows, the table and its title are left out.
- A holder with a traced unit that stands for 0 copies is `pending`, and has a row even if that's all zeros.
- An unexplained removal changes no holder's status, as there's no telling who has the copies that may remain.
- The recall can be finished while someone may still be frozen. The exit code is still 1.
- In the text reports, a real backslash is shown as it is, so a name with one can look like a name with half an emoji. They're still two holders, and `--json` tells them apart. In a tie, a half goes where a backslash would, after any real one.
