# Music for the Aisle

A wedding procession rarely lasts as long as the music that was chosen for it. This service finds a way through a piece's repeats and cuts that lasts as long as the procession, and prints it for the players. It's an HTTP service for one quartet and the wedding planners whom it gives accounts, and it keeps its data in Postgres.

## How it works
An arranger enters an **arrangement**, which is a piece of music divided into **sections**. Each section has a rehearsal letter, a number of bars and a marked tempo. The arranger says which sections may follow it, and each of those is an approved **join**. They also say how often it may be played, whether the music may end there, and how much slower or faster it may go.

A planner adds a **procession**, and says how many seconds it should take. The **time allowed** is that long, give or take a margin on each side. The planner may also name a **passage**, which is a run of sections that the couple must hear whole and in order.

The service looks for a **route**, which is an order of sections that lasts for the time allowed. A route begins at the first section, uses only approved joins, has the passage and stops at a marked ending. If none fits at the marked tempos, the service tries another **pace**, which is a percentage of those tempos from 80 to 120. It prefers the pace nearest 100, and the slower of two that are equally near. No section is taken outside its own range.

The players get a **sheet** with a **cue** for each playing of a section in the route. In case the procession is over early, each cue gives the quickest way to end once that section is finished. Where that would skip the passage, it also gives the quickest ending that plays it. In case the procession is late, the sheet names a **spare repeat**. That's the last place where the players can take a section once more, and carry on from the same sheet.

## Planning a procession
You need Postgres 14 or later. This example is for bash, with curl 7.82 or later. Build the service, start it, and wait until it's up:

    stet build
    export ADMIN_TOKEN=$(openssl rand -hex 16)
    kit/bin/with-database tmp/main &
    until curl -s 127.0.0.1:8080/healthz; do sleep 1; done

That uses a development database, unless DATABASE_URL names another. The service listens on 127.0.0.1:8080, unless you set HOST and PORT.

Now enter an arrangement, plan a procession of 110 seconds with the passage B C, and print its sheet. In a new database, the arrangement and the procession each get the id 1. Otherwise, use the `id` from each reply.

    api() { curl -s "127.0.0.1:8080$1" -H "Authorization: Bearer $ADMIN_TOKEN" ${2:+--json "$2"}; echo; }
    api /arrangements '{"title": "Air in D", "sections": [
      {"letter": "A", "bars": 8, "tempo": 72, "slowest_tempo": 66, "fastest_tempo": 76,
       "max_plays": 2, "followed_by": ["B", "A", "Coda"]},
      {"letter": "B", "bars": 8, "tempo": 72, "slowest_tempo": 66, "fastest_tempo": 76,
       "max_plays": 2, "followed_by": ["C", "B"], "is_ending": true},
      {"letter": "C", "bars": 12, "beats_per_bar": 3, "tempo": 90, "slowest_tempo": 84, "fastest_tempo": 96,
       "followed_by": ["Coda", "A"]},
      {"letter": "Coda", "bars": 2, "tempo": 60, "is_ending": true}]}'
    api /processions '{"name": "Bride", "arrangement_id": 1, "seconds": 110, "passage": ["B", "C"]}'
    api /processions/1/sheet

The last command prints this sheet:

    Bride
    Order: A B C A Coda
    38 bars, 1:52
    If running late: repeat B at bar 9 (adds 0:27)

    Section  Bar  Time  To end early      With the passage
    A        1    0:00  then Coda (0:08)  then B C Coda (0:59)
    B        9    0:27  end here          then C Coda (0:32)
    C        17   0:53  then Coda (0:08)  then Coda (0:08)
    A        29   1:17  then Coda (0:08)  then Coda (0:08)
    Coda     37   1:44  end here          end here

    Plan 1, for revision 1 of Air in D

The spare repeat is B, and not the second A, since A may only be played twice. A route with no safe place for one has no such line. The last line tells this sheet from any other for the same procession, so if a printed copy has another last line, print it again.

Other times give other sheets:
- For 94 seconds the pace is 95, so the sheet gains the line `Tempos: A 68, B 68, C 86, Coda 60` under its bars and time.
- For 100 seconds no route fits. The sheet says so, and gives the lengths that come nearest, as `Nearest shorter: 1:32` and `Nearest longer: 1:46`.
- For 97 seconds, 1:32 is itself within the time allowed, so that same shorter length is printed as 1:31.

When you've finished, stop the service with `kill $!`.

## The API
Each request needs a bearer token, which belongs to a `player`, a `planner`, an `arranger` or an `admin`. A planner reaches only the processions that they added, and the other roles see them all. A list has `items`, and a `next` that you pass as `?after=` to get the following page.

| Request | What it does | Who may send it |
|-|-|-|
| `POST /accounts` | Adds an account | An admin |
| `GET /accounts` | Lists the accounts | An admin |
| `POST /accounts/:id/token` | Replaces an account's token | An admin |
| `POST /arrangements` | Adds an arrangement | An arranger or an admin |
| `PUT`, `DELETE /arrangements/:id` | Revises or deletes one | An arranger or an admin |
| `GET /arrangements`, `/arrangements/:id` | Lists them, or reads one | Any role |
| `POST /processions` | Plans a procession | Any role but a player |
| `PUT`, `DELETE /processions/:id` | Plans one again, or deletes it | Any role but a player |
| `GET /processions`, `/processions/:id` | Lists them, or reads one | Any role |
| `GET /processions/:id/sheet` | Prints one's sheet | Any role |

`GET /healthz` needs no token. It tells you only that the server is up, and not that the database is.

### Accounts
To add an account, send its `name` and `role`. The reply has its `token`. A new token ends the account's last one. Account 1 is the first admin, whose token is ADMIN_TOKEN, so asking to replace that gets 409.

### Arrangements
An arrangement has a `title` and a list of `sections`, as in the example. Each section needs a `letter`, its `bars`, and a `tempo` in beats a minute. The rest may be left out:
- `beats_per_bar` is 4 unless you say otherwise.
- `slowest_tempo` and `fastest_tempo` give the range in which it may be played. Either counts as `tempo` if it's left out.
- `max_plays` is how often it may be played, counting the first time through. It's 1 unless you raise it.
- `followed_by` lists the letters that may come next. A section that may be repeated at once lists itself.
- `is_ending` is true if the music may stop after it.

### Processions
To plan a procession, send its `name`, an `arrangement_id` and the `seconds` that it should take. You may add a `passage`, and the margins `seconds_under` and `seconds_over`, which are 5 each unless you give others.

The reply has one of four values in `outcome`, and its `message` says the same in words:
- `route` means that a route fits the time allowed.
- `no_route` means that none fits, at any pace.
- `undecided` means that the search gave up after a second or two, with no route found and some untried. That's likeliest with narrow margins, and many repeats or cuts among sections of different lengths. Wider margins may help.
- `outdated` means that the arrangement has been revised, and the earlier answer can't be relied on. PUT the procession to plan it again.

When a route fits, the reply's `route` describes it:
- `order` lists its letters, and `bars` and `milliseconds` give its length.
- `pace` is the pace to take, and `tempos` gives the tempo of each section that the route or an early ending plays. The sheet lists those unless the pace is 100.
- `cues` has each cue's `letter`, `first_bar` and `starts_at_milliseconds`, and its `quickest_ending`. If that skips the passage, the cue also has an `ending_with_passage`.
- `passage_endings_are_quickest` is false if the search for the endings with the passage gave up. The sheet then warns that there may be quicker ones.
- `spare_repeat`, if there is one, gives the `letter` and `first_bar` of the cue to repeat, and the `bars` and `milliseconds` that this adds.

Beside the route is `is_closest`. If that's true, no route fits at a preferred pace. This route is also the closest to `seconds` of those that fit at its own pace, or is within half a second of it.

A `no_route` or an `undecided` has `nearest_shorter_milliseconds` and `nearest_longer_milliseconds` instead. They're the lengths of the routes that come nearest to the time allowed on each side, and one is left out if none was found. If `nearest_are_exact` is false, they're only the best that were found. It's always false for an `undecided`.

### Revisions
An arrangement and a procession each have a `revision` of their own, which begins at 1, and which each successful PUT raises by one. A PUT has the same fields as a POST, and also the `revision` that it began from. If there's been another since, it gets 409 `stale_revision` and changes nothing. A sheet's last line has the procession's revision after `Plan`, and then the arrangement's present revision and title.

Each item of `GET /processions` has `music_changed`, which is true exactly when its arrangement has been revised since it was last planned.

## Limits
- An arrangement has 1 to 64 sections. A section has up to 1,000 bars, 32 beats a bar and 16 plays. Its three tempos are whole numbers from 10 to 400.
- A section's letter is 1 to 12 ASCII letters or digits, and case matters.
- A procession's `seconds` and each margin are whole numbers up to 3,600, and its passage has up to 64 sections.
- A procession's name and an arrangement's title are each one line of up to 200 characters, with no control characters.
- An answer takes about three seconds at most, since a search that has too many routes to try gives up.

## Upgrading
When you upgrade from a build that has no tempo ranges, or no revisions of processions, stop it first, since it would ignore them. It won't start again on the upgraded database.

## What's proved, and what's tested
What's proved holds for every arrangement, passage and time, and not just for those that a test tries. The proofs are about the answer that's worked out from what the database gave. Saving and loading it, and writing it as JSON or as a printed sheet, are only tested. The proofs don't rule out a panic, which ends the request with an error. Nor do they say how often a search gives up.

**Proved of a route:**
- It begins at the first section, uses only approved joins, has the passage unbroken, keeps each repeat limit, stops at a marked ending and fits the time allowed.
- Its letters, bar counts and bar numbers are exact. Its times are right to the nearest millisecond, after each beat is rounded to a nanosecond.
- Each section that it or an early ending plays has a tempo, within the range that the arrangement has now. That's the marked tempo at the route's pace, rounded as NOTES.md says. All of its times and endings use those tempos.

**Proved of a new plan:**
- If it says `no_route`, no route fits at any pace. It never says `outdated`.
- Its route is played at the pace nearest 100 at which that route fits, and the slower of two that are equally near.
- If `is_closest` is true, no other route fits at a preferred pace. The route is also the closest to `seconds` at its own pace, or within half a second of it. If `is_closest` is false, another route may be closer, or may fit at the marked tempos.
- Each nearest length is shorter or longer than the time allowed, as it says, and belongs to a route that keeps every other rule. If `nearest_are_exact` is true, none is nearer, and a length is left out only if there's none on that side. If it's false, a nearer one may have been missed, or the only one.

**Proved of a saved plan,** each time that it's read:
- Its route is shown if it still keeps every rule of a route, at its saved pace and for the arrangement as it is now. Otherwise it isn't shown.
- It says `no_route`, or that `is_closest` is true, only if its search finished and the arrangement still has the same revision.
- Only a `no_route` or an `undecided` has nearest lengths, and they're the ones that were saved. An `undecided`'s are never called exact.

**Proved of the early endings:**
- Each uses only approved joins, keeps the repeat limits and stops at a marked ending.
- No way to finish is quicker than the quickest ending.
- Where that one skips the passage, there's another that plays it. It's the quickest that does, if `passage_endings_are_quickest` is true.

**Proved of the spare repeat:**
- It's safe to take. The route, and each early ending from that cue on, still use only approved joins, keep the repeat limits and stop at a marked ending. Each of them that had the passage still has it unbroken.
- It's the last safe place, and it's left out only if no place is safe. A place that suits the route, but not one of those endings, doesn't count as safe.
- Its letter, first bar and bars are exact. The time that it adds is at the route's pace, to the nearest millisecond.
- After it's taken, each quickest ending from that cue on is still the quickest. That isn't proved of the endings with the passage.

**Proved of the sheet's rounding:** a nearest length becomes the nearest whole second that's outside the time allowed.

**Proved of what's entered:** the checks on letters, joins and tempo ranges never refuse an arrangement or a passage that makes sense.

**Who may do what** is partly proved:
- Only an arranger or an admin can change the music. The caller's role is checked on every call, and it's proved that no other role passes.
- A planner's access to processions always carries a condition on their account. That this condition hides the other planners' weddings is only tested.
- Both rules rest on five functions in src/access.stet, from which each SQL statement takes the music or the processions. The compiler refuses a statement that names those tables, and any other function that asks for their `rows()`.
- Finding the caller's account and role from their token is only tested.

**Only tested:**
- Answers are saved and loaded faithfully, also from an older build's database, and each change to the music raises its revision. The whole server is compared with a list of every route at every pace, through random plans and revisions of small arrangements. test/largest.py reads back the searches that give up.
- The search doesn't panic. It finishes without giving up on arrangements of up to six sections with at most five repeats in all. It also finishes on sets of up to 28 variations that may come in almost any order, for a procession of up to five minutes. With ranges, those sets are only tested at the default margins.
- The largest requests are answered. test/largest.py checks that, and prints how long each took.
- A search that gives up still finds lengths near the time allowed.
- A route that the search finds at the marked tempos is kept, even if that search then gives up.
- The handlers send the reply that was worked out, with `tempos` in the arrangement's order. Its JSON and its printed sheet name the same spare repeat, and the sheet warns when there may be quicker endings with the passage.
- No reply to a planner depends on what another has planned, apart from the id of a new procession (see NOTES.md). That's tested on every kind of request, and so is what each role may change. How long a reply takes isn't compared.
- A new token ends the last one, and a name is one line.
- A PUT from an older copy of a procession is refused, and no change is lost.
- Two sheets of a procession's route that differ anywhere have different last lines, and the list's `music_changed` is right.
- A retry doesn't plan twice, and callers who act at once each see a whole change or none of it.

To check all of this, run `stet prove --thorough` and then `stet test --thorough --scripts`. NOTES.md has the rules that must always hold, and the finer points that this page leaves out.
