# Notes

## Open questions about the spec
- **Must an early ending include the couple's passage?** The spec asks for the quickest ending, and also says that every route includes the passage. Where the quickest ending would skip it, players get both: that ending, and the quickest that still plays it.
- **What is "the time allowed"?** The expected duration, and 5 seconds either way unless the planner gives other margins.
- **Is `undecided` acceptable?** The spec allows only a route or "no route", but some scores have too many routes to try in any time. The search gives up after a second or two, and says so. The alternative is a longer wait, which would settle some more of them.
- **Where may a route begin?** Always at the arrangement's first section.
- **Who uses one service?** One quartet, with the planners whom it gives accounts.
- **May a planner know how many processions the others have added?** Ids come from one counter, so the gaps between a planner's own ids tell them that number, though nothing about those weddings. Hiding it would take random ids, which would change the API.
- **Should a retry show a join that has since been withdrawn?** It does, since it gets its first reply, while a read says `outdated`. The alternative is to work each retry's reply out afresh.
- **Should the sheet label the procession's name?** It's the first line, as the planner wrote it, so a name such as "Order: A Coda" looks like directions. A label would change every sheet.
- **Should a planner have a quota?** They have none, so one could fill the database with processions, or keep the server's spare cores busy with hard searches, until an admin replaces their token.

## Rules that must always hold
1. We're never asked to make a join that the arranger hasn't approved, or to stop anywhere but at a marked ending. That goes for early endings too.
2. The couple hear their passage, whole and in order.
3. No section is played more often than its limit, even if we finish early.
4. The bar count is exact.
5. A route fits the time allowed. If none does, I'm told so, and I'm never told so when one does.
6. The quickest ending really is the quickest.
7. Only arrangers change the music, and no planner sees another's weddings.

## Other rules
- Rule 5 has one exception: a search that runs out of budget with nothing found says `undecided`. It never says `no_route`.
- The time allowed applies to the planned route, and not to an early ending. A route's length is judged to the nearest millisecond.
- An early ending is given for each playing of a section in the route, and counts the plays so far. It begins once that section has been finished.
- If the search for endings with the passage runs out of budget, they're the best found, and at worst the rest of the route. `passage_endings_are_quickest` is then false.
- Between routes that are equally close, the search tends to follow joins in the order that the arranger listed them, unless that meets many dead ends. The same question always gets the same route.
- A passage is one unbroken run of sections, and may be left out. One with an unknown letter or an unapproved join gets 400. One that goes past a repeat limit gets `no_route`.
- A procession is saved with 201 whatever its outcome.
- After a revision, a saved route stands if it still keeps every rule, with its bars, times and endings worked out afresh and `is_closest` false. Any other saved answer becomes `outdated`.
- A write that's repeated with the same `idempotency-key` gets its first reply, even after a revision. It gets 409 `already_done` if that reply was over 1 MiB, or what it showed has been deleted. The account routes ignore that header.
- An arrangement may be saved before it has joins or endings. A PUT from a stale revision gets 409, and so does deleting an arrangement that a procession uses. A plan whose arrangement is deleted while it's being searched gets 409 too.
- An arrangement has 1 to 64 sections. A section has up to 1,000 bars, 32 beats a bar and 16 plays, and one whole-number tempo from 10 to 400. Its letter is 1 to 12 ASCII letters or digits, and case matters.
- A procession's `seconds` and each margin are whole numbers up to 3,600, and its passage has up to 64 sections. Its name, like an arrangement's title, is one line of up to 200 characters, with no control characters.
