// Compares the whole server with a list of every route. Its other tests are in scenes/, by subject.
import json
import random
import server/scenarios { Reply }
import ./model
import ./scenes/api {
  Question, add_account, add_arrangement, admin, music_changed, order_at, path_of, plan, replan,
  revise, spare_json,
}
import ./score { Score, Section }

with main

// A procession as its planner last left it. `order` is the route that they were given, and
// `verdict` is the model's, from that time.
data Kept {
  id: Int,
  revision: Int,
  asked: Question,
  order: List<Text>?,
  verdict: model.Verdict,
  is_revised: Bool = false,
}

fn Kept.pace(self) -> Int {
  if @verdict is :fits(chosen) { chosen } else { 100 }
}

fn random_question(arrangements: [List<Section>], edit rng: random.Rng) -> Question {
  at = rng.below(arrangements.size)
  widest = if rng.below(2) == 0 { 20 } else { 2 }  // Narrow margins call for other paces.
  Question {
    name: "Bride {rng.below(100)}",
    arrangement_id: at + 1,
    seconds: 1 + rng.below(40),
    seconds_under: rng.below(widest),
    seconds_over: rng.below(widest),
    passage: model.random_passage(arrangements[at], edit rng).map(letter => Text(letter)),
  }
}

// The least and the most milliseconds that a route may last.
fn allowed(asked: Question) -> (Int, Int) {
  under = asked.seconds_under else panic("a random question has both margins")
  over = asked.seconds_over else panic("a random question has both margins")
  ((asked.seconds - under) * 1_000, (asked.seconds + over) * 1_000)
}

fn fitting_routes(routes: [model.Route], asked: Question) -> List<model.Route> {
  (least, most) = allowed(asked)
  routes.filter(route => route.has_passage(asked.passage) and least <= route.milliseconds() <= most)
}

// ## What a reply has to say

// `marked` is the arrangement as it is now.
fn expect_answer(reply: Reply, kept: Kept, marked: [Section]) {
  expect json.decode<Question>(reply.body) == Question { ..kept.asked, revision: kept.revision }
  expect_nearest(reply, kept)

  sections = model.at_pace(marked, kept.pace())
  routes = model.all_routes(sections)
  fitting = fitting_routes(routes, kept.asked)
  route = fitting.first_where(each => kept.order == each.letters)
    else return expect_without_route(reply, kept, fitting)

  expect_route(reply, kept, route, fitting)
  endings = List.filled_by(route.letters.size, at => endings_at(reply, at))
  expect_quickest_endings(endings, route, routes, kept.asked.passage)
  expect_tempos(reply, sections, route, endings)
  place = model.last_spare_place(routes, kept.asked.passage, route.letters, endings)
  expect_spare_repeat(reply, sections, route, place)
}

data ShownNearest is json.Json {
  nearest_shorter_milliseconds: Int?,
  nearest_longer_milliseconds: Int?,
  nearest_are_exact: Bool,
}

fn expect_nearest(reply: Reply, kept: Kept) {
  if kept.verdict is :nothing_fits(shorter, longer) and not kept.is_revised {
    shown = json.decode<ShownNearest>(reply.body)
    expect shown.nearest_shorter_milliseconds == shorter
    expect shown.nearest_longer_milliseconds == longer and shown.nearest_are_exact
  } else {
    expect not reply.contains("nearest")
  }
}

fn expect_without_route(reply: Reply, kept: Kept, fitting: [model.Route]) {
  expect reply.text_at("outcome") == if kept.is_revised { "outdated" } else { "no_route" }
  expect not reply.contains("order")
  expect kept.is_revised or (fitting.is_empty() and kept.order is none)
}

fn expect_route(reply: Reply, kept: Kept, route: model.Route, fitting: [model.Route]) {
  expect reply.text_at("outcome") == "route" and order_at(reply, "route") == route.letters
  expect reply.int_at("route.bars") == route.bars and reply.int_at("route.pace") == kept.pace()
  expect reply.int_at("route.milliseconds") == route.milliseconds()
  expect reply.json_at("is_closest") == "{not kept.is_revised}"
  if not kept.is_revised {
    least_miss = fitting.map(each => each.miss(kept.asked.seconds)).min() else panic("one fits")
    expect route.miss(kept.asked.seconds) <= max(least_miss, 0.5) + 1e-6
  }
}

// A cue's quickest ending, and then its ending with the passage, if that's another.
type Endings = List<List<Text>>

fn endings_at(reply: Reply, at: Int) -> Endings {
  cue = "route.cues.{at}"
  var endings: Endings = [order_at(reply, "{cue}.quickest_ending")]
  if reply.json_at("{cue}.quickest_ending.includes_passage") == "false" {
    endings.push(order_at(reply, "{cue}.ending_with_passage"))
  }

  endings
}

fn expect_quickest_endings(
  endings: [Endings],
  route: model.Route,
  routes: [model.Route],
  passage: [Text],
) {
  for at, given in endings {
    played = route.letters[..at + 1]
    ways_on = model.ways_on(routes, played)
    expect model.is_quickest(ways_on, played + given[0])

    keeping = ways_on.filter(way => way.has_passage(passage))
    expect model.is_quickest(keeping, played + given[given.size - 1])
  }
}

fn expect_tempos(reply: Reply, sections: [Section], route: model.Route, endings: [Endings]) {
  needed = route.letters + endings.flat_map(given => given.flat_map(ending => ending))
  tempos = sections.filter(each => needed.has(each.letter)).map(each => {
    json.object().text("letter", each.letter).int("tempo", each.tempo).finish()
  })

  expect reply.json_at("route.tempos") == "[{tempos.join(",")}]"
}

// The JSON and the printed sheet both have the repeat at that place in the route, or both have
// none.
fn expect_spare_repeat(reply: Reply, sections: [Section], route: model.Route, place: Int?) {
  sheet = admin().get("{path_of(reply)}/sheet").body
  lines = sheet.lines().filter(line => line.starts_with("If running late"))
  at = place else {
    expect not reply.contains("spare_repeat") and lines.is_empty()
    return
  }

  played = route.letters.flat_map(letter => sections.filter(each => each.letter == letter))
  Section { letter, bars, .. } = played[at]
  first_bar = 1 + played[..at].sum(each => each.bars)
  added = model.milliseconds_of(played[at])
  expect reply.json_at("route.spare_repeat") == spare_json(letter, first_bar, bars, added)

  // No drawn section lasts a minute.
  seconds = ((added + 500) / 1_000).zero_pad(2)
  expect lines == ["If running late: repeat {letter} at bar {first_bar} (adds 0:{seconds})"]
}

// ## The test

test "every procession stays true as it's planned, planned again and revised" (seed: u32) {
  with_server(() => {
    var rng = random.new(seed)
    (pat, viola) = (add_account("pat", :planner), add_account("viola", :player))
    var arrangements = List.filled_by(2, _ => model.random_ranged_sections(edit rng))
    var revisions = [1, 1], processions = List<Kept>()
    for sections in arrangements { _ = add_arrangement("Air", Score(sections)) }

    for _ in 0..12 {
      if rng.below(3) == 0 {
        at = rng.below(2)
        model.revise_at_random(edit arrangements[at], edit rng)
        expect revise(admin(), at + 1, revisions[at], arrangements[at]).status() == 200
        revisions[at] += 1
        for edit kept in processions {
          if kept.asked.arrangement_id == at + 1 { kept.is_revised = true }
        }
      } else {
        // Once there are three, one of them is planned again.
        asked = random_question(arrangements, edit rng)
        (reply, revision) = if processions.size < 3 {
          (plan(pat, asked), 1)
        } else {
          last = processions.remove(rng.below(3))
          path = "/processions/{last.id}"
          (replan(pat, path, asked, from_revision: last.revision), last.revision + 1)
        }

        order = if reply.text_at("outcome") == "route" {
          some(order_at(reply, "route"))
        } else {
          none
        }

        sections = arrangements[asked.arrangement_id - 1]
        (least, most) = allowed(asked)
        verdict = model.verdict(sections, asked.passage, least, most)
        planned = Kept { id: reply.int_at("id"), revision, asked, order, verdict }
        expect_answer(reply, planned, sections)
        processions.push(planned)
      }

      for kept in processions {
        expect_answer(
          viola.get("/processions/{kept.id}"),
          kept,
          arrangements[kept.asked.arrangement_id - 1],
        )
      }

      expect music_changed(pat)
        == processions.sorted_by(kept => kept.id).map(kept => kept.is_revised)
    }
  })
}
