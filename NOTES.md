# Notes

## Rules that must always hold
1. We're never asked to make a join that the arranger hasn't approved, or to stop anywhere but at a marked ending. That goes for early endings too.
2. The couple hear their passage, whole and in order.
3. No section is played more often than its limit, even if we finish early.
4. The bar count is exact.
5. A route fits the time allowed. If none does, I'm told so, and I'm never told so when one does at some pace. The one exception is that if no route is found, and the search at any pace gave up, the outcome is `undecided`, and never `no_route`.
6. The quickest ending really is the quickest, at the tempos that we play.
7. Only arrangers change the music, and no planner sees another's weddings.
8. We're never asked to play a section at a tempo that the arranger hasn't approved, even in an early ending or after a revision.
9. When we plan, we keep the marked tempos whenever a route is found to fit at them.
10. A nearest length is that of a route we could really play, and if it's called exact, none is nearer. It's never shown as a time that was allowed.
11. The printed sheet and the JSON name the same spare repeat, and what it adds is exact.
12. A spare repeat has no say in the outcome, the route, its pace or its cues.
13. A PUT never overwrites a change to a procession from a copy that didn't have it. A DELETE takes no `revision`, whether of a procession or of an arrangement.
14. Two sheets of one procession's route that differ anywhere also differ in their last line.

## Other rules
These are the ones that neither SPEC.md nor README.md gives.

Arrangements:
- An arrangement may be saved before it has joins or endings.
- An end of a tempo range that's null or left out stays left out when it's read back. A range that doesn't hold `tempo` gets 400.
- Deleting an arrangement that a procession uses gets 409. So does a plan whose arrangement is deleted while it's being searched.

Planning:
- A procession is saved with 201 whatever its outcome, and planners have no quota.
- A passage with an unknown letter or an unapproved join gets 400. One that goes past a repeat limit gets `no_route`.
- A route's length is judged to the nearest millisecond. The time allowed applies to the route alone, and not to an early ending or the spare repeat.
- A pace is a whole percentage. A section's tempo is its `tempo` times that, rounded to the nearest whole number (a half goes up), and held within its range.
- The other paces take nothing from the search at the marked tempos. If the search gives up at one pace, a route found at a later one has `is_closest` false.
- Between routes that are equally close, the search tends to follow joins in the order that the arranger listed them, unless that meets many dead ends. The same question always gets the same route.

Early endings and the spare repeat:
- An early ending counts the plays so far. If the search for endings with the passage gives up, they're the best found, and at worst the rest of the route.
- The spare repeat is a section that may follow itself, played once more straight away. It may be the final section. The route's bars, times and cues don't count it.
- Rules 1 to 3 count the extra playing, both in the route and in each early ending from that cue on. So it may be earlier than the route alone would allow, or there may be none.
- Its time is rounded once, from the section's beats and its tempo. The other times round each beat to a nanosecond first, so for a section of over six minutes they can differ from it by a millisecond.

Nearest lengths:
- They're taken from the routes at every pace. If only the search for them gives up, a `no_route` is still a `no_route`, with `nearest_are_exact` false. A later read gives the same lengths, without searching.

The printed sheet:
- Its first line is the procession's name as the planner wrote it, with no label.
- Exactly when `passage_endings_are_quickest` is false, `There may be quicker endings with the passage.` comes between the blank line under the cues and the last line.
- Without a route, the name is followed by the message, a line for each nearest length that there is, and then `There may be nearer lengths.` if `nearest_are_exact` is false.

Revisions:
- Any revision of an arrangement counts, even one of the title alone, or one that came during the search. After it, a saved route keeps its pace, since that's what was rehearsed, even if it would now fit at the marked tempos. If it still keeps every rule, it stands with `is_closest` false, and its tempos, bars, times, endings and spare repeat are worked out afresh. Any other saved answer becomes `outdated`.
- A procession's PUT with no `revision` gets 400, and the one that it gives has to be the procession's by the time that its plan would be saved. Another planner's PUT gets 404, and a question that makes no sense gets 400, whichever revision they give.
- An item of `GET /processions` has no `revision` and no passage, so a PUT has to begin from a read of the procession itself.

Retries and ids:
- A write that's repeated with the same `idempotency-key` gets its first reply, even if a join or a tempo has since been withdrawn. It gets 409 `already_done` if that reply was over 1 MiB, or what it showed has been deleted. The account routes ignore that header.
- Ids come from one counter, so the gaps between a planner's own tell them how many processions the others have added, though nothing about those weddings.

What an older build saved:
- A route from before there were paces has pace 100, and one from before there were spare repeats is given one like any other. A procession from before it had a revision has 1.
- A `no_route` or an `undecided` from before it had nearest lengths has none, and `nearest_are_exact` false, until it's planned again.
- A line break or a control in an arrangement's title is printed as a space.
