# Music for the Aisle

An HTTP service on Postgres that links the sections of a quartet's arrangement, through its repeats and cuts, into a route that lasts as long as a wedding procession. Players get the order in rehearsal letters, and the quickest ending from each section.

## Running it
It needs Postgres 14 or later. Build it with `stet build`, and start it:

    export ADMIN_TOKEN=$(openssl rand -hex 16)
    kit/bin/with-database tmp/main &

That uses a development database, unless DATABASE_URL names another. It listens on 127.0.0.1:8080, or on HOST and PORT. Once it's up, enter an arrangement, plan a procession and print its sheet:

    api() { curl -s "127.0.0.1:8080$1" -H "Authorization: Bearer $ADMIN_TOKEN" ${2:+--json "$2"}; }
    api /arrangements '{"title": "Air in D", "sections": [
      {"letter": "A", "bars": 8, "tempo": 72, "max_plays": 2, "followed_by": ["B", "A", "Coda"]},
      {"letter": "B", "bars": 8, "tempo": 72, "max_plays": 2, "followed_by": ["C", "B"], "is_ending": true},
      {"letter": "C", "bars": 12, "beats_per_bar": 3, "tempo": 90, "followed_by": ["Coda", "A"]},
      {"letter": "Coda", "bars": 2, "tempo": 60, "is_ending": true}]}'
    api /processions '{"name": "Bride", "arrangement_id": 1, "seconds": 110, "passage": ["B", "C"]}'
    api /processions/1/sheet

The sheet is:

    Bride
    Order: A B C A Coda
    38 bars, 1:52

    Section  Bar  Time  To end early      With the passage
    A        1    0:00  then Coda (0:08)  then B C Coda (0:59)
    B        9    0:27  end here          then C Coda (0:32)
    C        17   0:53  then Coda (0:08)  then Coda (0:08)
    A        29   1:17  then Coda (0:08)  then Coda (0:08)
    Coda     37   1:44  end here          end here

## The API
Each request has a bearer token. The roles are `player`, `planner`, `arranger` and `admin`. Planners reach only the processions that they added, and the other roles see them all.

| Route | Who may call it | Body |
|-|-|-|
| `POST /accounts` | admin | `name` and `role`. The reply has the account's `token` |
| `GET /accounts`, `POST /accounts/:id/token` | admin | A new token ends the last one |
| `POST /arrangements` | arranger, admin | `title` and `sections`, as above |
| `PUT`, `DELETE /arrangements/:id` | arranger, admin | A PUT has those, and the `revision` that it began from |
| `GET /arrangements`, `/arrangements/:id` | any role | |
| `POST /processions`, `PUT`, `DELETE /processions/:id` | any but player | `name`, `arrangement_id` and `seconds`, and optionally `passage`, `seconds_under` and `seconds_over` (5 each) |
| `GET /processions`, `/processions/:id`, `/processions/:id/sheet` | any role | |

A section's `tempo` is in beats a minute, and it has 4 `beats_per_bar` unless you say otherwise. `max_plays` counts the first time through, and is 1 unless you raise it. A list has `items`, and a `next` to pass as `?after=`. `GET /healthz` needs no token.

A procession's `outcome` is one of these, and its `message` says the same in words:

| Outcome | Meaning |
|-|-|
| `route` | `route` has the `order`, its `bars` and `milliseconds`, and `cues` with the early endings. If `is_closest` is true, no route is closer to `seconds`, or this one is within half a second |
| `no_route` | No route fits the time allowed |
| `undecided` | The search gave up, after about a second, with no route found and some untried. That takes a long procession and a great many repeats. Wider margins may help |
| `outdated` | The arrangement was revised, and the earlier answer can't be relied on. PUT the procession to plan it again |

## What's proved, and what's tested
**Proved,** for every arrangement:
- A cue sheet's route begins at the first section, uses only approved joins, has the passage unbroken, stops at a marked ending, keeps each repeat limit and fits the time allowed. These rules are checked on every call, after the search and whenever a route is read, and the check is proved to test exactly them.
- A sheet's letters, bar counts and bar numbers are exactly those of its route. Its times are right to the nearest millisecond, given that each beat is rounded to a nanosecond.
- Each quickest ending uses only approved joins, keeps the repeat limits and stops at a marked ending, and no other way to finish is quicker.
- Where that ending skips the passage, there's another that has it and keeps the same rules. That one is checked on every call.
- When the search finishes with no route, none fits. When it finishes with one, that's the closest, or is within half a second.

**Only tested:**
- That the ending with the passage is the quickest such, and that the search doesn't panic. Both are compared with a list of every route, on random small arrangements.
- That the search finishes within its budget on a score of thirty variations, and that the largest requests are answered (test/largest.py).
- Everything between the request and those proofs: saving and loading, noticing a revision, the JSON and the printed sheet, roles, retries, and callers who act at once.
