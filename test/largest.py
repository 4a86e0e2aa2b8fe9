#!/usr/bin/env python3
# Runs the built server on what the simulated tests can't show:
# - the largest and hardest requests that its limits allow. Each is timed, and its answer is checked
#   against the arrangement in exact fractions.
# - a race between two PUTs, in which a quick search overtakes one that takes seconds.
import json, math, os, re, subprocess, time, urllib.error, urllib.request
from collections import Counter
from concurrent.futures import ThreadPoolExecutor
from fractions import Fraction

TOKEN = "the-admins-token-for-this-script"


# ## Calling the server


def call(method, path, body=None):
    headers = {"authorization": f"Bearer {TOKEN}", "content-type": "application/json"}
    data = None if body is None else json.dumps(body).encode()
    request = urllib.request.Request(os.environ["URL"] + path, data, headers, method=method)
    with urllib.request.urlopen(request, timeout=60) as reply:
        text = reply.read().decode()
        return json.loads(text) if "json" in reply.headers.get("content-type", "") else text


def timed_call(label, method, path, body=None):
    began = time.monotonic()
    answer = call(method, path, body)
    print(f"{label}: {method} gave {answer['outcome']} in {time.monotonic() - began:.2f} s", flush=True)
    return answer


# Its title is as long as a title may be.
def enter(music):
    return call("POST", "/arrangements", {"title": "x" * 200, "sections": music})


def path_of(procession):
    return f"/processions/{procession['id']}"


def wait_until_up():
    for _ in range(600):
        try:
            return call("GET", "/healthz")
        except OSError:
            time.sleep(0.1)
    raise SystemExit("the server didn't start")


# ## Music


# Music is a list of these, as the API takes them. `tempos` is the slowest and the fastest.
def new_section(letter, bars, tempo, followed_by, max_plays=1, is_ending=False, beats_per_bar=4,
                tempos=None):
    fields = {"letter": letter, "bars": bars, "beats_per_bar": beats_per_bar, "tempo": tempo,
              "max_plays": max_plays, "is_ending": is_ending, "followed_by": followed_by}
    return fields if tempos is None else with_range(fields, *tempos)


def with_range(section, slowest, fastest):
    return {**section, "slowest_tempo": slowest, "fastest_tempo": fastest}


# With these, every pace has tempos of its own.
def with_widest_ranges(music):
    return [with_range(each, 10, 400) for each in music]


def letter(index):
    return f"Variation{index:03}"


# The most sections that an arrangement may have. Each function is given a section's index.
def variations(joins, is_ending, bars=lambda i: 1, tempo=lambda i: 400, max_plays=16):
    return [new_section(letter(i), bars(i), tempo(i), [letter(j) for j in joins(i) if 0 <= j < 64],
                        max_plays, is_ending(i))
            for i in range(64)]


# A route can use only one of the last two sections, which the search learns by trying.
def forked():
    return variations(lambda i: [i, i + 1, i + 2, 0] if i < 62 else [], lambda i: i >= 62,
                      lambda i: 1 if i < 62 else 800, lambda i: 300 + i, max_plays=1)


# Every way to the passage, which is section 61, goes through section 60. So does the short way on
# from it, but 60 may only be played once, which the search for an ending learns by trying.
def bottleneck():
    last_joins = {59: [60], 60: [61, 62], 61: [60, 63], 62: [], 63: []}
    return variations(lambda i: last_joins.get(i, [i + 1, i + 2]), lambda i: i >= 62,
                      lambda i: 800 if i == 63 else 1, lambda i: 300 + i, max_plays=1)


def air():
    return [
        new_section("A", 8, 72, "B A Coda".split(), max_plays=2, tempos=(66, 76)),
        new_section("B", 8, 72, "C B".split(), max_plays=2, is_ending=True, tempos=(66, 76)),
        new_section("C", 12, 90, "Coda A".split(), beats_per_bar=3, tempos=(84, 96)),
        new_section("Coda", 2, 60, [], is_ending=True, tempos=(60, 60)),
    ]


# For 495 s, the search takes seconds and gives up.
def rondo():
    return [
        new_section("A", 4, 116, "B C D E F G H I J".split(), max_plays=6, tempos=(109, 121)),
        new_section("B", 12, 120, "C D G A".split(), max_plays=2, tempos=(116, 125)),
        new_section("C", 16, 120, "C D E I A".split(), max_plays=3, is_ending=True, tempos=(114, 128)),
        new_section("D", 12, 120, "D E F H J A".split(), max_plays=2, is_ending=True, tempos=(113, 124)),
        new_section("E", 4, 108, "E F A".split(), max_plays=2, tempos=(105, 111)),
        new_section("F", 8, 116, "G J A".split(), max_plays=3, tempos=(113, 122)),
        new_section("G", 12, 112, "G H I A".split(), max_plays=3, tempos=(110, 120)),
        new_section("H", 8, 108, "I A".split(), is_ending=True, tempos=(102, 115)),
        new_section("I", 8, 116, "J A".split(), max_plays=2, tempos=(114, 122)),
        new_section("J", 8, 112, [], max_plays=3, is_ending=True, tempos=(107, 115)),
    ]


# ## What an answer has to say


def exact_milliseconds(section):
    return Fraction(section["bars"] * section["beats_per_bar"] * 60_000, section["tempo"])


def has_passage(order, passage):
    return not passage or f" {' '.join(passage)} " in f" {' '.join(order)} "


def tempo_at(section, pace):
    marked = section["tempo"]
    wanted = math.floor(Fraction(marked * pace, 100) + Fraction(1, 2))
    return min(max(wanted, section.get("slowest_tempo", marked)), section.get("fastest_tempo", marked))


def check_route(music, asked, route):
    by_letter = {each["letter"]: {**each, "tempo": tempo_at(each, route["pace"])} for each in music}
    needed = set()

    def check_order(order):
        assert order[0] == music[0]["letter"] and by_letter[order[-1]]["is_ending"]
        assert all(b in by_letter[a]["followed_by"] for a, b in zip(order, order[1:]))
        assert all(n <= by_letter[name]["max_plays"] for name, n in Counter(order).items())
        needed.update(order)
        return has_passage(order, asked["passage"])

    def check_totals(part):
        played = [by_letter[name] for name in part["order"]]
        assert part["bars"] == sum(section["bars"] for section in played)
        exact = sum(exact_milliseconds(section) for section in played)
        assert abs(part["milliseconds"] - exact) <= Fraction(53, 100)

    assert check_order(route["order"])
    check_totals(route)
    assert -asked["seconds_under"] * 1000 <= route["milliseconds"] - asked["seconds"] * 1000
    assert route["milliseconds"] - asked["seconds"] * 1000 <= asked["seconds_over"] * 1000
    assert [cue["letter"] for cue in route["cues"]] == route["order"]
    for at, cue in enumerate(route["cues"]):
        played, quickest = route["order"][: at + 1], cue["quickest_ending"]
        assert check_order(played + quickest["order"]) == quickest["includes_passage"]
        assert check_order(played + cue.get("ending_with_passage", quickest)["order"])
        check_totals(quickest)
    assert route["tempos"] == [{"letter": name, "tempo": section["tempo"]}
                               for name, section in by_letter.items() if name in needed]
    assert route.get("spare_repeat") == spare_repeat(by_letter, asked["passage"], route)


def spare_repeat(by_letter, passage, route):
    order = route["order"]
    most_plays, with_passage = Counter(order), [order]
    for at, cue in reversed(list(enumerate(route["cues"]))):
        for ending in filter(None, (cue["quickest_ending"], cue.get("ending_with_passage"))):
            way = order[: at + 1] + ending["order"]
            most_plays |= Counter(way)
            if ending["includes_passage"]:
                with_passage.append(way)
        name = cue["letter"]
        section = by_letter[name]
        if (name in section["followed_by"] and most_plays[name] < section["max_plays"]
                and all(has_passage(way[: at + 1] + way[at:], passage)
                        for way in reversed(with_passage))):
            return {"letter": name, "bars": section["bars"],
                    "first_bar": 1 + sum(by_letter[before]["bars"] for before in order[:at]),
                    "milliseconds": math.floor(exact_milliseconds(section) + Fraction(1, 2))}
    return None


def clock(milliseconds):
    return "%d:%02d" % divmod((milliseconds + 500) // 1000, 60)


def nearest_lines(answer):
    lines = []
    if shorter := answer.get("nearest_shorter_milliseconds"):
        refused = answer["seconds"] - answer["seconds_under"] - 1
        lines.append(f"Nearest shorter: {clock(min(shorter, refused * 1000))}")
    if longer := answer.get("nearest_longer_milliseconds"):
        refused = answer["seconds"] + answer["seconds_over"] + 1
        lines.append(f"Nearest longer: {clock(max(longer, refused * 1000))}")
    return lines if answer["nearest_are_exact"] else lines + ["There may be nearer lengths."]


# The printed sheet says all that the JSON does, however long the route is.
def check_sheet(answer, arrangement, sheet):
    def directions(ending):
        if not ending["order"]:
            return "end here"
        return f"then {' '.join(ending['order'])} ({clock(ending['milliseconds'])})"

    name, route, lines = answer["name"], answer["route"], sheet.splitlines()
    assert lines.pop() == (f"Plan {answer['revision']}, for revision {arrangement['revision']}"
                           f" of {arrangement['title']}")
    if not route["passage_endings_are_quickest"]:
        assert lines.pop() == "There may be quicker endings with the passage."
    assert lines.pop() == ""
    if route["pace"] != 100:
        tempos = (f"{each['letter']} {each['tempo']}" for each in route["tempos"])
        assert lines.pop(3) == "Tempos: " + ", ".join(tempos)
    if spare := route.get("spare_repeat"):
        assert lines.pop(3) == (f"If running late: repeat {spare['letter']} at bar {spare['first_bar']}"
                                f" (adds {clock(spare['milliseconds'])})")
    assert lines[:3] == [name, "Order: " + " ".join(route["order"]),
                         f"{route['bars']:,} bars, {clock(route['milliseconds'])}"]
    assert [re.split("  +", line) for line in lines[5:]] == [
        [cue["letter"], str(cue["first_bar"]), clock(cue["starts_at_milliseconds"]),
         directions(cue["quickest_ending"]),
         directions(cue.get("ending_with_passage", cue["quickest_ending"]))]
        for cue in route["cues"]
    ]


def nearest(answer):
    return (answer.get("nearest_shorter_milliseconds"), answer.get("nearest_longer_milliseconds"),
            answer["nearest_are_exact"])


def check_without_route(asked, answer, sheet):
    lines = [asked["name"], answer["message"]] + nearest_lines(answer)
    assert sheet == "".join(f"{line}\n" for line in lines)
    assert ("No route fits" in sheet) == (answer["outcome"] == "no_route")
    if answer["outcome"] == "undecided":
        shorter, _, are_exact = nearest(answer)
        assert 0 < shorter < (asked["seconds"] - asked["seconds_under"]) * 1000 and not are_exact


# The answer has that outcome, is true of the music, and is what a later read and the sheet give.
def check_answer(music, arrangement, asked, answer, outcome):
    assert answer["outcome"] == outcome
    assert any(field.startswith("nearest") for field in answer) == (outcome != "route")
    assert call("GET", path_of(answer)) == answer
    sheet = call("GET", path_of(answer) + "/sheet")
    if outcome == "route":
        check_route(music, asked, answer["route"])
        check_sheet(answer, arrangement, sheet)
    else:
        check_without_route(asked, answer, sheet)


# ## The trials


def question(name, arrangement, seconds, passage, margin):
    return {"name": name, "arrangement_id": arrangement["id"], "seconds": seconds,
            "seconds_under": margin, "seconds_over": margin,
            "passage": [letter(i) for i in passage]}


def try_plan(name, music, seconds, outcome, passage=(), margin=5):
    arrangement = enter(music)
    asked = question(name, arrangement, seconds, passage, margin)
    answer = timed_call(name, "POST", "/processions", asked)
    check_answer(music, arrangement, asked, answer, outcome)
    return answer


def try_replan(path, name, music, seconds, outcome, passage=(), margin=5):
    arrangement = enter(music)
    asked = question(name, arrangement, seconds, passage, margin)
    answer = timed_call(name, "PUT", path, {**asked, "revision": call("GET", path)["revision"]})
    check_answer(music, arrangement, asked, answer, outcome)
    return answer


def try_largest():
    # A section lasts 0.6 s, so all 1,024 plays take 614 s.
    everywhere = variations(lambda i: range(64), lambda i: True)
    longest = try_plan("every join", everywhere, 614, "route", range(64))
    assert len(longest["route"]["order"]) > 1000
    try_plan("too long", everywhere, 3600, "no_route")

    chain = variations(lambda i: [i, i + 1], lambda i: i == 63)
    try_plan("far from an ending", chain, 614, "route", [62, 63])

    # The only way to the ending runs backward through the score, which is slowest to work out.
    backward = variations(lambda i: [63] if i == 0 else range(i - 1, 64), lambda i: i == 1)
    try_plan("backward", backward, 600, "route", [2, 1])

    # Here it also has to choose between two long endings, and can't tell that both are too short.
    for each in backward[1:3]:
        each.update(bars=800, tempo=300, max_plays=1, is_ending=True, followed_by=[])
    backward[3]["followed_by"].append(letter(1))
    for index, each in enumerate(backward[3:]):
        each.update(tempo=300 + index, max_plays=4)
    try_plan("backward and hard", backward, 1200, "undecided")

    slowest = variations(lambda i: range(64), lambda i: True, lambda i: 1000, lambda i: 10)
    try_plan("slowest", slowest, 3600, "no_route")
    varied = variations(lambda i: range(64), lambda i: i % 8 == 7, lambda i: 1 + i % 7, lambda i: 60 + i)
    try_plan("an hour", varied, 3600, "route", range(63, -1, -1))

    # Those who ask at the same time each get their answer.
    with ThreadPoolExecutor(4) as pool:
        list(pool.map(lambda _: try_plan("hard", forked(), 1090, "undecided"), range(4)))


# A search that gave up is never passed off as one that finished, nor the other way round. Each
# answer replaces the last in one procession, and is read back.
def try_giving_up():
    path = path_of(try_plan("too short", forked(), 10, "no_route"))
    try_replan(path, "gave up", forked(), 1090, "undecided")
    try_replan(path, "too short again", forked(), 10, "no_route")

    unsure = try_replan(path, "gave up on a closer route", forked(), 1090, "route", margin=600)
    assert not unsure["is_closest"] and unsure["route"]["passage_endings_are_quickest"]

    # The route that takes no cut lasts 574.08 s, and is the first that's tried.
    unsure = try_replan(path, "gave up on the endings", bottleneck(), 574, "route", [61])
    assert unsure["is_closest"] and not unsure["route"]["passage_endings_are_quickest"]


def try_every_pace():
    # All 1,024 plays take 768 s at pace 80, where a section lasts 0.75 s.
    everywhere = with_widest_ranges(variations(lambda i: range(64), lambda i: True))
    route = try_plan("only the slowest", everywhere, 768, "route", range(64), margin=0)["route"]
    assert route["pace"] == 80 and len(route["order"]) == 1024
    too_long = try_plan("too long at any pace", everywhere, 3600, "no_route")
    assert nearest(too_long) == (768_000, None, True)

    # The shortest route is 64 plays of 160,000 s, which is more milliseconds than 32 bits hold.
    ring = variations(lambda i: [(i + 1) % 64], lambda i: i == 63, lambda i: 1000, lambda i: 10)
    for each in ring:
        each.update(beats_per_bar=32)
    too_short = try_plan("too short at any pace", with_widest_ranges(ring), 1, "no_route")
    assert nearest(too_short) == (None, 64 * 160_000_000, True)

    # The search gives up at every pace, since the two endings have no range.
    try_plan("hard at any pace", with_widest_ranges(forked()[:62]) + forked()[62:], 1090, "undecided")

    # It gives up at pace 100, and the endings are long enough at a slower one.
    slow_endings = forked()
    for each in slow_endings[62:]:
        each.update(slowest_tempo=10)
    unsure = try_plan("gave up on the marked tempos", slow_endings, 660, "route")
    assert unsure["route"]["pace"] < 100 and not unsure["is_closest"]

    # Ranges change nothing about a route that's found at the marked tempos, even by giving up.
    marked, ranged = (try_plan("gave up on a closer route", music, 1090, "route", margin=600)
                      for music in (forked(), with_widest_ranges(forked())))
    assert ranged["route"] == marked["route"] and not ranged["is_closest"]

    # It's plain that nothing fits, and hard to be sure of the longest route.
    unsure = try_plan("gave up on the nearest", with_widest_ranges(forked()), 3600, "no_route")
    shorter, longer, are_exact = nearest(unsure)
    assert shorter > 600_000 and longer is None and not are_exact


# Plans a route, and then lets each section in `repeatable` follow itself and be played 16 times.
def spare_after_revision(name, music, seconds, repeatable, passage=()):
    planned = try_plan(name, music, seconds, "route", passage, margin=1)
    for each in (music[i] for i in repeatable):
        each.update(max_plays=16, followed_by=each["followed_by"] + [each["letter"]])
    arrangement = call("PUT", f"/arrangements/{planned['arrangement_id']}",
                       {"title": name, "revision": 1, "sections": music})
    answer = timed_call(name, "GET", path_of(planned))
    assert answer["route"]["order"] == planned["route"]["order"] and len(answer["route"]["order"]) > 900
    check_route(music, answer, answer["route"])
    check_sheet(answer, arrangement, call("GET", path_of(planned) + "/sheet"))
    return answer["route"].get("spare_repeat")


# Hundreds of places could be repeated in the route itself, and only an early ending rules them out.
def try_spare_repeats():
    # The route goes round 15 times before it finishes the passage, and any lap might be the last.
    laps = variations(lambda i: {62: [0, 63], 63: []}.get(i, [i + 1]), lambda i: i == 63, max_plays=15)
    spare = spare_after_revision("inside the passage", laps, 568, range(2, 63), range(1, 64))
    assert spare is None

    # It goes 15 times round sections 0 to 30, and then 15 times round 32 to 62. Between the two, at
    # 31, the quickest ending takes one more lap of the first ring.
    joins = {30: [0, 31], 31: [32, 0], 62: [32, 63], 63: []}
    rings = variations(lambda i: joins.get(i, [i + 1]), lambda i: i in (30, 63), max_plays=15)
    assert spare_after_revision("needed by an ending", rings, 559, range(31)) is None


# A PUT whose search takes seconds is overtaken by another from the same revision.
def try_overtaking():
    air_id, rondo_id = enter(air())["id"], enter(rondo())["id"]
    planned = call("POST", "/processions", {"name": "Bride", "arrangement_id": air_id, "seconds": 85})
    check_route(air(), planned, planned["route"])
    path = path_of(planned)

    def put(arrangement_id, seconds):
        asked = {"name": "Bride", "arrangement_id": arrangement_id, "seconds": seconds, "revision": 1}
        try:
            return 200, call("PUT", path, asked)
        except urllib.error.HTTPError as refusal:
            return refusal.code, json.load(refusal)

    with ThreadPoolExecutor(1) as pool:
        slow = pool.submit(put, rondo_id, 495)
        time.sleep(0.3)
        replies = dict([put(air_id, 60), slow.result()])
    assert sorted(replies) == [200, 409] and replies[409]["code"] == "stale_revision"
    assert call("GET", path) == replies[200] and replies[200]["revision"] == 2


server = subprocess.Popen([os.environ["PROGRAM"]], env={**os.environ, "ADMIN_TOKEN": TOKEN})
try:
    wait_until_up()
    try_largest()
    try_giving_up()
    try_every_pace()
    try_spare_repeats()
    try_overtaking()
finally:
    server.terminate()
    server.wait()
