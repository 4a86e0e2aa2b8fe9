# Music for the Aisle

An HTTP service on Postgres that links the sections of a quartet's arrangement, through its repeats and cuts, into a route that lasts as long as a wedding procession. If none does at the marked tempos, it leans on them as far as the arranger allows. Players get the order in rehearsal letters, the quickest ending from each section, and a spare repeat for when the procession is late.

## Running it
It needs Postgres 14 or later. Build it with `stet build`, and start it:

    export ADMIN_TOKEN=$(openssl rand -hex 16)
    kit/bin/with-database tmp/main &

That uses a development database, unless DATABASE_URL names another. It listens on 127.0.0.1:8080, or on HOST and PORT. Once it's up, enter an arrangement, plan a procession and print its sheet:

    api() { curl -s "127.0.0.1:8080$1" -H "Authorization: Bearer $ADMIN_TOKEN" ${2:+--json "$2"}; }
    api /arrangements '{"title": "Air in D", "sections": [
      {"letter": "A", "bars": 8, "tempo": 72, "slowest_tempo": 66, "fastest_tempo": 76,
       "max_plays": 2, "followed_by": ["B", "A", "Coda"]},
      {"letter": "B", "bars": 8, "tempo": 72, "slowest_tempo": 66, "fastest_tempo": 76,
       "max_plays": 2, "followed_by": ["C", "B"], "is_ending": true},
      {"letter": "C", "bars": 12, "beats_per_bar": 3, "tempo": 90, "slowest_tempo": 84, "fastest_tempo": 96,
       "followed_by": ["Coda", "A"]},
      {"letter": "Coda", "bars": 2, "tempo": 60, "is_ending": true}]}'
    api /processions '{"name": "Bride", "arrangement_id": 1, "seconds": 110, "passage": ["B", "C"]}'
    api /processions/1/sheet

The sheet is:

    Bride
    Order: A B C A Coda
    38 bars, 1:52
    If running late: repeat B at bar 9 (adds 0:27)

    Section  Bar  Time  To end early      With the passage
    A        1    0:00  then Coda (0:08)  then B C Coda (0:59)
    B        9    0:27  end here          then C Coda (0:32)
    C        17   0:53  then Coda (0:08)  then Coda (0:08)
    A        29   1:17  then Coda (0:08)  then Coda (0:08)
    Coda     37   1:44  end here          end here

    Plan 1, for revision 1 of Air in D

The spare repeat is the last place where the players can take a section once more and carry on from the same sheet. Here it isn't the second A, since A may only be played twice. If there's no such place, there's no such line.

The last line has the procession's revision and the arrangement's. If a printed copy has another last line, print it again. If the search for endings with the passage gave up, the line above it says that there may be quicker ones.

For 94 seconds the pace is 95, and the sheet gains a line under the bars and time: `Tempos: A 68, B 68, C 86, Coda 60`. For 100 seconds nothing fits, and it has `Nearest shorter: 1:32` and `Nearest longer: 1:46`. For 97 seconds, 1:32 is itself allowed, so that same length is printed as 1:31.

When you upgrade from a build that has no tempo ranges, or no revisions of processions, stop it first, since it would ignore them. It won't start again on the upgraded database.

## The API
Each request has a bearer token. The roles are `player`, `planner`, `arranger` and `admin`. Planners reach only the processions that they added, and the other roles see them all.

| Route | Who may call it | Body |
|-|-|-|
| `POST /accounts` | admin | `name` and `role`. The reply has the account's `token` |
| `GET /accounts`, `POST /accounts/:id/token` | admin | A new token ends the last one. Account 1 gets 409, since its token is ADMIN_TOKEN |
| `POST /arrangements` | arranger, admin | `title` and `sections`, as above |
| `PUT`, `DELETE /arrangements/:id` | arranger, admin | A PUT has those, and the `revision` that it began from |
| `GET /arrangements`, `/arrangements/:id` | any role | |
| `POST /processions`, `PUT`, `DELETE /processions/:id` | any but player | `name`, `arrangement_id` and `seconds`, and optionally `passage`, `seconds_under` and `seconds_over` (5 each). A PUT also has the procession's `revision` that it began from, and gets 409 `stale_revision` if there's been another since |
| `GET /processions`, `/processions/:id`, `/processions/:id/sheet` | any role | None. Each item of the list has `music_changed`, which is true if its arrangement has been revised since it was last planned |

A section's `tempo` is in beats a minute, and it has 4 `beats_per_bar` unless you say otherwise. It may be played from its `slowest_tempo` to its `fastest_tempo`, and either counts as `tempo` if it's left out. `max_plays` counts the first time through, and is 1 unless you raise it. A list has `items`, and a `next` to pass as `?after=`. `GET /healthz` needs no token.

A procession's `outcome` is one of these, and its `message` says the same in words:

| Outcome | Meaning |
|-|-|
| `route` | `route` has the `order`, its `bars` and `milliseconds`, its `pace` and `tempos`, and `cues` with the early endings. Its `spare_repeat`, if it has one, gives the `letter` and `first_bar` of the cue to repeat, and the `bars` and `milliseconds` that this adds. The pace is a percentage of the marked tempos, from 80 to 120. The one nearest 100 is preferred, and then the slower. If `is_closest` is true, no route fits at a preferred pace, and at this pace none that fits is closer to `seconds`, or this one is within half a second |
| `no_route` | No route fits the time allowed, at any pace. `nearest_shorter_milliseconds` and `nearest_longer_milliseconds` are the nearest lengths on each side, where there are any. If `nearest_are_exact` is false, they're only the best found |
| `undecided` | The search gave up, after a second or two, with no route found and some untried. That's likeliest with narrow margins, and many repeats or cuts among sections of different lengths. Wider margins may help. It has the nearest lengths that were found, as `no_route` does, and `nearest_are_exact` is always false |
| `outdated` | The arrangement was revised, and the earlier answer can't be relied on. PUT the procession to plan it again |

## What's proved, and what's tested
The proofs hold for every arrangement, passage and time. They're about the answer that's worked out from what the database gave. Saving and loading it, and writing it as JSON or as a printed sheet, are only tested. The proofs don't rule out a panic, or say how often a search gives up.

**Proved of a route:**
- It begins at the first section, uses only approved joins, has the passage unbroken, keeps each repeat limit, stops at a marked ending and fits the time allowed.
- Its letters, bar counts and bar numbers are exact. Its times are right to the nearest millisecond, after each beat is rounded to a nanosecond.
- Each section that it or an early ending plays has a tempo, within the range that the arrangement has now. That's the marked tempo at the route's pace, rounded as NOTES.md says. All of its times and endings use those tempos.

**Proved of a new plan:**
- If it says `no_route`, no route fits at any pace. It never says `outdated`.
- Its route is played at the pace nearest 100 at which that route fits, and the slower of two that are equally near.
- If `is_closest` is true, no other route fits at a preferred pace. The route is also the closest to `seconds` at its own pace, or within half a second of it. If `is_closest` is false, another route may be closer, or may fit at the marked tempos.
- Each nearest length is shorter or longer than the time allowed, as it says, and belongs to a route that keeps every other rule. If `nearest_are_exact` is true, none is nearer, and a length is left out only if there's none on that side. If it's false, a nearer one may have been missed, or the only one.

**Proved of a saved plan,** each time that it's read:
- Its route is shown if it still keeps every rule of a route, at its saved pace and for the arrangement as it is now. Otherwise it isn't shown.
- It says `no_route`, or that `is_closest` is true, only if its search finished and the arrangement still has the same revision.
- Only a `no_route` or an `undecided` has nearest lengths, and they're the ones that were saved. An `undecided`'s are never called exact.

**Proved of the early endings:**
- Each uses only approved joins, keeps the repeat limits and stops at a marked ending.
- No way to finish is quicker than the quickest ending.
- Where that one skips the passage, there's another that plays it. It's the quickest that does, if `passage_endings_are_quickest` is true.

**Proved of the spare repeat:**
- It's safe to take. The route, and each early ending from that cue on, still use only approved joins, keep the repeat limits and stop at a marked ending. Each of them that had the passage still has it unbroken.
- It's the last safe place, and it's left out only if no place is safe. A place that suits the route, but not one of those endings, doesn't count as safe.
- Its letter, first bar and bars are exact. The time that it adds is at the route's pace, to the nearest millisecond.
- After it's taken, each quickest ending from that cue on is still the quickest. That isn't proved of the endings with the passage.

**Proved of rounding a nearest length for the sheet:** it gives the nearest whole second that's outside the time allowed.

**Proved of what's entered:** the checks on letters, joins and tempo ranges never refuse an arrangement or a passage that makes sense.

**Who may do what** is partly proved:
- Only an arranger or an admin can change the music. The caller's role is checked on every call, and it's proved that no other role passes.
- A planner's access to processions always carries a condition on their account. That this condition hides the other planners' weddings is only tested.
- Both rules rest on five functions in src/access.stet, from which each SQL statement takes the music or the processions. The compiler refuses a statement that names those tables, and any other function that asks for their `rows()`.
- Finding the caller's account and role from their token is only tested.

**Only tested:**
- Saving and loading, and that each change to the music raises its revision. The whole server is compared with a list of every route at every pace, through random plans and revisions of small arrangements. test/largest.py reads back the searches that give up.
- That the search doesn't panic, and finishes within its budget on arrangements of up to six sections with at most five repeats in all, and on sets of up to 28 variations that may come in almost any order, for a procession of up to five minutes. With ranges, those sets are only tested at the default margins. test/largest.py checks that the largest requests are answered, and prints how long each took.
- That a search which gives up still finds lengths near the time allowed.
- That a route which the search finds at the marked tempos is kept even if that search then gives up, and that `tempos` is in the arrangement's order.
- That the handlers send the reply that was worked out, and its JSON and printed sheet, including that the two name the same spare repeat, and that the sheet warns when there may be quicker endings with the passage.
- That no reply to a planner depends on what another has planned, apart from the id of a new procession (see NOTES.md). That's tested on every route, and so is what each role may change. How long a reply takes isn't compared.
- That a new token ends the last one, and that a name is one line.
- That a PUT from an older copy of a procession is refused, and no change is lost.
- That two sheets of a procession which differ have different last lines, and the list's `music_changed`.
- Retries, and callers who act at once.
