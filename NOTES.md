# Notes

## Rules that must always hold
1. We're never asked to make a join that the arranger hasn't approved, or to stop anywhere but at a marked ending. That goes for early endings too.
2. The couple hear their passage, whole and in order.
3. No section is played more often than its limit, even if we finish early.
4. The bar count is exact.
5. A route fits the time allowed. If none does, I'm told so, and I'm never told so when one does at some pace.
6. The quickest ending really is the quickest, at the tempos that we play.
7. Only arrangers change the music, and no planner sees another's weddings.
8. We're never asked to play a section at a tempo that the arranger hasn't approved, even in an early ending or after a revision.
9. We keep the marked tempos whenever a route is found to fit at them.
10. A nearest length is that of a route we could really play, and if it's called exact, none is nearer. It's never shown as a time that was allowed.
11. The printed sheet and the JSON name the same spare repeat, and what it adds is exact.
12. A spare repeat has no say in the outcome, the route, its pace or its cues.
13. A PUT never overwrites a change to a procession from a copy that didn't have it. A DELETE takes no `revision`, whether of a procession or of an arrangement.
14. Two sheets of one procession's route that differ anywhere also differ in their last line.

## Other rules
The owner has settled these eleven:
- Where the quickest ending would skip the couple's passage, players get both: that ending, and the quickest that still plays it.
- The time allowed is the expected duration, and 5 seconds either way unless the planner gives other margins.
- Rule 5 has one exception: if no route is found, and the search at any pace ran out of budget, the outcome is `undecided`. It's never `no_route`.
- A route always begins at the arrangement's first section.
- One service is for one quartet, with the planners whom it gives accounts.
- Ids come from one counter, so the gaps between a planner's own tell them how many processions the others have added, though nothing about those weddings.
- A retry gets its first reply, even if a join or a tempo has since been withdrawn.
- The sheet's first line is the procession's name as the planner wrote it, with no label.
- Planners have no quota.
- A saved route keeps its pace after a revision, even if it would now fit at the marked tempos, since that's what was rehearsed. Rule 9 is about planning, so it takes a PUT.
- Early endings count against a spare repeat. It isn't offered where the route could take it but one of the sheet's early endings then couldn't, so it may be earlier than the route alone would allow, or there may be none.

Tempos:
- A section's `slowest_tempo` and `fastest_tempo` are whole numbers from 10 to 400. One that's left out, or null, counts as `tempo`, and stays left out when it's read back. A range that doesn't hold `tempo` gets 400.
- A route is played at one pace, a whole percentage from 80 to 120. A section's tempo is then its `tempo` times that percentage, rounded to the nearest whole number (a half goes up), and held within its range. All lengths, cue times and early endings come from those tempos.
- The pace is the one nearest 100 at which a route fits, and the slower of two that are equally near. `is_closest` also promises that no route fits at a preferred pace.
- If the search gives up at one pace, a route found at another is given with `is_closest` false. It's given at the most preferred pace at which that route fits.
- However many paces there are, an answer takes about three seconds at most. The other paces take nothing from the search at the marked tempos.
- A route's `tempos` has each section that it or any of its early endings plays, in the arrangement's order. The printed sheet has them on a line under the bars and time, unless the pace is 100.

The spare repeat:
- It's the last place in the route where a section that may follow itself can be played once more, straight away, with the players carrying on from the same sheet. That may be the final section. The time allowed doesn't apply to it, and the route's bars, times and cues don't count it.
- Rules 1 to 3 count the extra playing. So the section needs a play to spare, both in the route and in each early ending from that cue on. The route, and each of those endings that has the passage, must still have it unbroken.
- Its time is rounded once, from the section's beats and its tempo at the route's pace. The sheet's other times round each beat to a nanosecond first, so for a section of over six minutes they can differ from it by a millisecond.
- It's worked out on each read, so a route that's already saved has one, and a revision can move it or take it away.

When no route is found:
- `no_route` and `undecided`, and no other outcomes, have the nearest lengths below and above the time allowed, among routes that keep every other rule, at any pace. One that doesn't exist is left out.
- If that search runs out of budget, the lengths are the best found, `nearest_are_exact` is false, and a `no_route` is still a `no_route`. An `undecided`'s are only the best found too, and its `nearest_are_exact` is always false. A later read gives the same lengths, without searching.
- Under its message, the sheet has `Nearest shorter: 1:32` and `Nearest longer: 1:46`, each only if there's such a length, and then `There may be nearer lengths.` if they aren't exact.
- The sheet rounds a nearest length to the nearest second, unless that's within the time allowed, its edges included. Then it has the first whole second outside it, on that length's side. The JSON has the milliseconds.
- A route that was saved before there were paces has pace 100. A `no_route` or an `undecided` from before it had nearest lengths has none, and `nearest_are_exact` false, until it's planned again.

Telling that a sheet is old:
- A sheet with a route ends with a blank line, and then a line such as `Plan 1, for revision 2 of Air in D`. That's the procession's revision, and the arrangement's present revision and title. A line break or control in a title that an early build saved is printed as a space.
- An item of `GET /processions` has `music_changed` true exactly when its arrangement has been revised since it was last planned. Any revision counts, even one of the title alone, or one that came during the search.
- An item has no `revision`. It has no passage either, so a PUT has to begin from a read of the procession itself.

The rest:
- The time allowed applies to the planned route, and not to an early ending. A route's length is judged to the nearest millisecond.
- An early ending is given for each playing of a section in the route, and counts the plays so far. It begins once that section has been finished.
- If the search for endings with the passage runs out of budget, they're the best found, and at worst the rest of the route. `passage_endings_are_quickest` is then false. Exactly when it is, the sheet has `There may be quicker endings with the passage.` just above its last line, and under the blank one.
- Between routes that are equally close, the search tends to follow joins in the order that the arranger listed them, unless that meets many dead ends. The same question always gets the same route.
- A passage is one unbroken run of sections, and may be left out. One with an unknown letter or an unapproved join gets 400. One that goes past a repeat limit gets `no_route`.
- A procession has its own `revision`. It begins at 1, also for one that was saved before it had any, and only a successful PUT raises it, by one. A PUT with no `revision` gets 400. One whose `revision` isn't the procession's, by the time that its plan would be saved, gets 409 `stale_revision` and changes nothing. Another planner's gets 404, and a question that makes no sense gets 400, whichever revision they give.
- A procession is saved with 201 whatever its outcome.
- After a revision, a saved route keeps its pace, and stands if it still keeps every rule, with its tempos, bars, times and endings worked out afresh and `is_closest` false. Any other saved answer becomes `outdated`, with no nearest lengths.
- A write that's repeated with the same `idempotency-key` gets its first reply, even after a revision. It gets 409 `already_done` if that reply was over 1 MiB, or what it showed has been deleted. The account routes ignore that header.
- An arrangement may be saved before it has joins or endings. A PUT from a stale revision gets 409, and so does deleting an arrangement that a procession uses. A plan whose arrangement is deleted while it's being searched gets 409 too.
- An arrangement has 1 to 64 sections. A section has up to 1,000 bars, 32 beats a bar and 16 plays, and a whole-number `tempo` from 10 to 400. Its letter is 1 to 12 ASCII letters or digits, and case matters.
- A procession's `seconds` and each margin are whole numbers up to 3,600, and its passage has up to 64 sections. Its name, like an arrangement's title, is one line of up to 200 characters, with no control characters.
