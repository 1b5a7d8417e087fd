# Notes

## Open questions
SPEC.md is a brief, so these were decided here. The owner may want them otherwise.

- **What do the game's servers offer?** No API was given, so PROTOCOL.md defines one. A real game needs to offer it, or an adapter.
- **Which rule do mixed stacks follow?** Honest units leave first. A buyer then gets a copy only if the seller had nothing else to give, and nobody gets rid of copies by spending a stack's honest part.
- **Is a buyer paid back?** No. Copies are taken from whoever holds them, and trades aren't undone. The report says who lost what, so that the operators can make it up to them.
- **Can crafted things stack?** No. A craft makes one piece of equipment, which may be an ingredient of another. Recipes that make a stack, such as ten arrows from one ingot, would need a rule of their own.

## Rules that always hold
1. **Every copy is accounted for.** Removed, consumed and outstanding copies add up exactly to the number duplicated.
2. **Honest units leave a mixed stack first.** Copies leave only when no honest unit is left.
3. **I never lose more units than were traced to me,** even if a request is repeated, a server is down, or the command runs twice or twice at once.
4. **If my equipment is taken apart, I get every honest ingredient back.**
5. **Nothing is taken from me unless my inventory is frozen and holds what the trace says.**
6. **I'm not left frozen in silence.** When the command stops, every inventory that it froze is released or named in the report.
