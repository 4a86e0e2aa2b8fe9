# Reviews

## 2027-01-07, at b9b8799
**No bug found.** All of this was tried on the running server, with Postgres:
- About 50,000 plans of random small arrangements, each read again after a revision, against a separate list of every route at every pace. Outcomes, paces, bars, times, endings, spare repeats, nearest lengths and the routes' printed sheets all agreed.
- About 55,000 plans for the length of a known route, in rondos, medleys and da capo pieces of 8 to 26 sections. Each got a route at the marked tempos.
- About 9,000 plans of those pieces for any length, and about 50 of 64 sections, with routes of over 900 cues. None panicked, and the slowest took 3.4 s.
- A stranger, a player, another planner and an ended token; misspelled, doubled, null and out-of-range fields; letters such as `NULL`; odd names; and every page of a long list.
- Retries, 12 callers with one idempotency key, 12 revisions at once, 24 writers at once, reads during hard searches, and a kill in mid-plan followed by a restart and a retry.

### For the owner to decide
README.md or NOTES.md allows each of these, but each could hurt a user.

1. **The printed sheet doesn't say when an ending with the passage may not be the quickest.** Only the JSON does, by `passage_endings_are_quickest`. Plan `bottleneck()` from test/largest.py for 574 seconds, with the passage `Variation061`. At the second cue the sheet gives 9:32 with no warning, and there's a way in 9:11. I saw this only with 64 sections. Should the sheet have a line for it, as it does for nearest lengths?
2. **A spare repeat is withheld for the sake of an early ending,** which is the open question in NOTES.md. At tempo 60, A has 4 bars and 2 plays, is an ending, and goes to A or B. B has 4 bars, and goes to C or A. C has 16 bars, and is an ending. For 96 seconds the route is A B C, with no spare repeat, because B's early ending needs the second A. Yet A A B C keeps every rule, and a late quartet runs out of music without it. About 1 in 130 of the random routes that could take a repeat lost it this way.
3. **An ordinary piece can get `undecided` at the default margins, with no nearest lengths.** It happened to 8 of those 9,000 plans, all for over eight minutes, and to about 110 with narrower margins. For 495 seconds the rondo below is `undecided`, though its longest route at any pace is 473 seconds. The message says to allow wider margins, and 10 and 20 seconds are `undecided` too. Without its ranges, it gets `no_route`.

   | Letter | Bars | Tempo | Range | Plays | Followed by | Ending |
   |-|-|-|-|-|-|-|
   | A | 4 | 116 | 109–121 | 6 | B C D E F G H I J | |
   | B | 12 | 120 | 116–125 | 2 | C D G A | |
   | C | 16 | 120 | 114–128 | 3 | C D E I A | yes |
   | D | 12 | 120 | 113–124 | 2 | D E F H J A | yes |
   | E | 4 | 108 | 105–111 | 2 | E F A | |
   | F | 8 | 116 | 113–122 | 3 | G J A | |
   | G | 12 | 112 | 110–120 | 3 | G H I A | |
   | H | 8 | 108 | 102–115 | 1 | I A | yes |
   | I | 8 | 116 | 114–122 | 2 | J A | |
   | J | 8 | 112 | 107–115 | 3 | | yes |

The owner has already settled that a retry gets its first reply. It does, even with a join that has since been withdrawn, while a read says `outdated`.

README.md doesn't claim that an ending with the passage is still the quickest once the spare repeat is taken. I looked for a case in 2,147 routes whose passages hold a repeat, and found none.

## 2027-01-07, at 9d8ffe5
**No bug found in the program.** One sentence of README.md says too much (item 1 below). This review looked where the last one didn't, on the running server, with Postgres:
- Upgrades. 2,400 processions were saved by the builds from before tempo ranges (141fc03) and before spare repeats (cf20368). This build read, retried, printed and planned each again, with the same outcomes, routes, paces and cues. The build with no ranges then refused to start.
- Two copies on one database: started together, given one idempotency key, and given a delete or a new token in mid-plan. Also a key that's reused for another body, method or id.
- About 1,650 requests that failed as database connections were cut at random. Once they were retried, nothing was lost, doubled or half saved. Also a full outage, and callers who hang up.
- About 9,500 plans with a passage, for the length of a known route of 6 to 20 sections. They included the longest and shortest that I could find, and paces from 88 to 112. Each got a route, at a pace at least as near 100.
- About 7,900 plans of 3 to 12 sections with up to 16 plays, and 750 of 64 sections that were altered step by step to be slow. None panicked, and the slowest took 3.6 s by itself.
- README.md's example as it's written, 60 callers at once on a route of 1,009 cues, and 40 hard plans at once, which took 1 GB. With `STET_MEMORY=512M`, 24 at once were all answered. With 256M, five got 500.

### For the owner to decide
The last review's three questions are still open. These are new.

1. **The search can give up on six sections or fewer,** though README.md lists finishing on those as tested. The test's arrangements have at most five repeats in all, which it doesn't say. Take A to E, of 4 bars each, at tempos 61, 67, 71, 73 and 79. Each has 16 plays, is an ending, and is followed by A B C D E. For 400 seconds with both margins 0, the outcome is `undecided`. Yet 15 of A, 3 of B, 7 of C and 2 of D last 400,000 ms. NOTES.md allows that outcome, and at this size I saw it only with margins of 0. README.md should give the limit on repeats.
2. **A PUT from an older copy of a procession drops a colleague's change, with no warning.** An arrangement's PUT has a `revision` to prevent that, and a procession's has none. Plan the Air for 85 seconds, and PUT it with the passage B C. Then PUT the first body again, with 60 seconds. It gets 200 and A A Coda, and the couple's passage is gone. A PUT with a slow search can also overwrite one that was sent, and answered, after it.
3. **Nothing points out which processions a revision has changed.** Plan the Air for 110 seconds with the passage B C, and then make B no longer an ending. The route stands, and the first four lines of its sheet are the same, but the copy that's already printed still says `end here` at B. A sheet has no revision or date to tell the two apart. `GET /processions` has no `outcome` either, so one that's `outdated` is only found by reading each.
4. **A nearest length can be printed as the very time that was refused.** Plan the Air with no ranges for 85 seconds, with the passage B C and both margins 0. The sheet says that no route fits, and then `Nearest longer: 1:25`. The JSON has 85,333 ms.
5. **`GET /healthz` says `ok` while the database can't be reached,** and reads get 503. A monitor that relies on it would miss the outage.
