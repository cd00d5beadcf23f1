# Notes

## Open questions
None.

## Rules that must always hold
1. Each distinct request is in exactly one batch, for its own destination, or else it's reported as too large. Nothing else is sent.
2. No batch is empty, or has more requests or a larger size than its destination accepts.
3. I get one outcome for each request that I passed in, in its position, and never another request's answer.
4. The order in which replies arrive doesn't change the outcomes.
5. If replies to a request disagree, I'm told of a conflict, and neither is passed off as the answer.
6. A reply to something that wasn't sent is listed as unexpected, and changes no outcome.
7. The smaller plan asks for all that went unanswered, and for nothing else.
8. Whatever README.md says that I can do with the package, I can do from a separate project that imports it. `stet add` passes and warns of no panics, whether I add the package or a library that uses it.
9. Equal plans give the same batches in the same order, and the same report for the same replies.
10. A plan that's read back equals the original and behaves like it, even if a store has sorted its JSON's members. If my whole numbers are under 2^53, that also holds if the store has rounded every number to a 64-bit float. It holds for requests, ids, destinations and values of any type, such as JSON trees and decimals.
11. No request, reply, list of values, failed call, saved plan or saved run makes the package's own code panic, unless it's a recursive value that's too deep to compare.
12. Plans and runs that an earlier version saved, as JSON or bytes, still open, and go on to the same calls and outcomes. Nobody has to give up old data to upgrade.
13. Every run finishes, whatever the services do. With n distinct requests, the rounds that make calls number at most the attempts plus log2(n), rounded up.
14. No request is blamed for its neighbors. It ends as rejected only if a call that held it alone was rejected, and as given up only when it has used all its attempts.
15. A run's answers, conflicts and unexpected replies are just those that its plan gives for all the replies so far.
16. Each round sends, once, every distinct request that has no reply, hasn't ended and isn't too large. What's left of a half is never joined with anything.
17. A round with a failure for something that isn't one of its calls, or with two for one call, is refused whole. The order of failures doesn't matter.
18. Rules 9 and 10 hold for runs too. A damaged run is refused, or else still makes only calls that its plan allows.
19. In a call's list of values, each value answers the request in the same place. Its reply has the call's destination and that request's id, and the replies are in the call's order.
20. A reply that's made from a list counts just as the same reply would if it had come with its id.
21. A blank is never an answer, and never makes a conflict. A value of my own that means "not found" is still an answer.
22. A list is refused just when it doesn't have one place for each of its call's requests, and then it gives no replies.
23. The length of one request's id doesn't multiply the memory or saved size of its neighbors.
24. Read as saved data, or strictly, a plan or run never opens with one of my fields silently dropped, unless my type lists that field as removed.
25. A record with versions builds and is upgraded wherever it stands: in a request, an id, a destination or a value, even if it's nowhere else.
26. Stet's check names a change to my types that would lose a field of a saved plan or run, and `:same` alone doesn't get it accepted.

## Other rules
- A reply to a request that was too large is unexpected, and the request stays too large.
- A reply that's unexpected is listed each time that it comes, and is never a conflict.
- Of replies that are equal but not identical, such as 0.0 and -0.0, the first one given is the answer.
- For rules 4 and 5, a value's own `==` has to be symmetric and transitive. They needn't hold for one that means "near enough".
- Sizes can't be negative, and `max_count` is at least 1. The types rule anything else out.
- A limit that's left out is the largest Int, so a batch's size always fits in one.
- A round that has both a failure for an unknown call and two failures for one call is refused for the unknown call, whatever their order.
- Once a request has a reply, a run forgets its attempts and reasons, so they no longer tell two runs apart.
- If an earlier version saved a run that has halves, it opens as a run that acts the same, but that may not equal one which this version took through the same rounds.
