# Notes

## Open questions
None.

## Rules that must always hold
Of plans:

1. Each distinct request is in exactly one batch, for its own destination, or else it's reported as too large. Nothing else is sent.
2. No batch is empty, or has more requests or a larger size than its destination accepts.
3. I get one outcome for each request that I passed in, in its position, and never another request's answer.
4. The order in which replies arrive doesn't change the outcomes. If replies to a request disagree, I'm told of a conflict, and neither is passed off as the answer. For both, a value's own `==` has to be symmetric and transitive, so they needn't hold for one that means "near enough".
5. A reply to something that wasn't sent, such as a request that's too large, is listed as unexpected, and changes no outcome.
6. The smaller plan asks for all that went unanswered, and for nothing else.

Of runs:

7. Every run finishes, whatever the services do. With n distinct requests, the rounds that make calls number at most the attempts plus log2(n), rounded up.
8. No request is blamed for its neighbors. It ends as rejected only if a call that held it alone was rejected, and as given up only when it has used all its attempts.
9. A run's answers, conflicts and unexpected replies are just those that its plan gives for all the replies so far.
10. Each round sends, once, every distinct request that has no reply, hasn't ended and isn't too large. What's left of a half is never joined with anything.
11. A round with a failure for something that isn't one of its calls, or with two for one call, is refused whole. The order of failures doesn't matter.
12. The length of one request's id doesn't multiply the memory or saved size of its neighbors.

Of answers by position:

13. A call's list is refused, and gives no replies, just when it doesn't have one place for each of the call's requests. Otherwise each value, even one of my own that means "not found", gives an ordinary reply with the call's destination and the id in the same place, in the call's order. A blank is never an answer, and never makes a conflict.

Of comparing and saving:

14. Equal plans, or equal runs, make the same calls in the same order, and give the same report for the same replies. One that's read back equals the original, even if a store has sorted its JSON's members and rounded every number to a 64-bit float. That holds for requests, ids, destinations and values of any type, such as JSON trees and decimals. For a store that rounds, a run's `attempts` has to be under 2^53.
15. A damaged run is refused, or else still makes only calls that its plan allows.
16. Plans and runs that any earlier version saved, as JSON or bytes, still open, and go on to the same calls and outcomes. Nobody has to give up old data to upgrade. Old plain JSON survives a store that sorts and rounds too, unless it holds a tree, a Decimal or a whole number of 2^53 or more.
17. Read as saved data, or strictly, a plan or run never opens with one of my fields silently dropped, unless my type lists it as removed. Stet's check names a change to my types that would lose a field, and `:same` alone doesn't get it accepted.
18. A record with versions builds and is upgraded wherever it stands: in a request, an id, a destination or a value, even if it's nowhere else.

Of the whole package:

19. Whatever README.md says that I can do with the package, I can do from a separate project that imports it. `stet add` passes and warns of no panics, whether I add the package or a library that uses it.
20. No request, reply, list of values, failed call, saved plan or saved run makes the package's own code panic, unless it's a recursive value that's too deep to compare.

## Other rules
- A reply that's unexpected is listed each time that it comes, and is never a conflict.
- Sizes can't be negative, and `max_count` is at least 1. The types rule anything else out.
- A limit that's left out is the largest Int, so a batch's size always fits in one.
- Once a request has a reply, a run forgets its attempts and reasons, so they no longer tell two runs apart.
- A run that was saved with its halves known by their first ids opens as a run that acts the same. It may not equal a new run that has been through the same rounds.
