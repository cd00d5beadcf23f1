# Notes

## Open questions
None.

## Rules that must always hold
1. Each distinct request is in exactly one batch, for its own destination, or else it's reported as too large. Nothing else is sent.
2. No batch is empty, or has more requests or a larger size than its destination accepts.
3. I get one outcome for each request that I passed in, in its position, and never another request's answer.
4. The order in which replies arrive doesn't change the outcomes.
5. If replies to a request disagree, I'm told of a conflict, and neither is passed off as the answer.
6. A reply to something that wasn't sent is listed as unexpected, and changes no outcome.
7. The smaller plan asks for all that went unanswered, and for nothing else.
8. Whatever README.md says that I can do with the package, I can do from a separate project that imports it.
9. Equal plans give the same batches in the same order, and the same report for the same replies.
10. A plan that's read back equals the original and behaves like it, even if a store has sorted its JSON's members. If my own numbers are under 2^53, that also holds if the store has rounded every number to a 64-bit float.
11. No request, reply or saved plan makes the package's own code panic, unless it's a recursive value that's too deep to compare.
12. Plans that an earlier version saved still open, and make the same calls. Nobody has to give up old data to upgrade.

## Other rules
- A reply to a request that was too large is unexpected, and the request stays too large.
- A reply that's unexpected is listed each time that it comes, and is never a conflict.
- Of replies that are equal but not identical, such as 0.0 and -0.0, the first one given is the answer.
- For rules 4 and 5, a value's own `==` has to be symmetric and transitive. They needn't hold for one that means "near enough".
- Sizes can't be negative, and `max_count` is at least 1. The types rule anything else out.
- A limit that's left out is the largest Int, so a batch's size always fits in one.
