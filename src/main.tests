// These tests run the real server beside an empty database, on a simulated network and clock.
import json
import random
import server/scenarios { Reply }
import ./model
import ./scenes/api {
  Question, add_account, add_arrangement, admin, music_changed, order_at, path_of, plan, replan,
  revise, spare_json,
}
import ./score { Score, Section }

with main

// ## The whole server, against a list of every route

// A procession as its planner last left it. `order` is the route that they were given, and
// `verdict` is the model's, from that time.
data Kept {
  id: Int,
  revision: Int,
  asked: Question,
  order: List<Text>?,
  verdict: model.Verdict,
  is_revised: Bool = false,
}

fn random_question(arrangements: [List<Section>], edit rng: random.Rng) -> Question {
  at = rng.below(arrangements.size)
  widest = if rng.below(2) == 0 { 20 } else { 2 }  // Narrow margins call for other paces.
  Question {
    name: "Bride {rng.below(100)}",
    arrangement_id: at + 1,
    seconds: 1 + rng.below(40),
    seconds_under: rng.below(widest),
    seconds_over: rng.below(widest),
    passage: model.random_passage(arrangements[at], edit rng).map(letter => Text(letter)),
  }
}

// The least and the most milliseconds that a route may last.
fn allowed(asked: Question) -> (Int, Int) {
  under = asked.seconds_under else panic("a random question has both margins")
  over = asked.seconds_over else panic("a random question has both margins")
  ((asked.seconds - under) * 1_000, (asked.seconds + over) * 1_000)
}

fn fitting_routes(routes: [model.Route], asked: Question) -> List<model.Route> {
  (least, most) = allowed(asked)
  routes.filter(route => route.has_passage(asked.passage) and least <= route.milliseconds() <= most)
}

data ShownNearest is json.Json {
  nearest_shorter_milliseconds: Int?,
  nearest_longer_milliseconds: Int?,
  nearest_are_exact: Bool,
}

fn expect_nearest(reply: Reply, kept: Kept) {
  if kept.verdict is :nothing_fits(shorter, longer) and not kept.is_revised {
    shown = json.decode<ShownNearest>(reply.body)
    expect shown.nearest_shorter_milliseconds == shorter
    expect shown.nearest_longer_milliseconds == longer and shown.nearest_are_exact
  } else {
    expect not reply.contains("nearest")
  }
}

fn expect_answer(reply: Reply, kept: Kept, marked: [Section]) {
  expect json.decode<Question>(reply.body) == Question { ..kept.asked, revision: kept.revision }
  expect_nearest(reply, kept)

  pace = if kept.verdict is :fits(chosen) { chosen } else { 100 }
  sections = model.at_pace(marked, pace)
  routes = model.all_routes(sections)
  fitting = fitting_routes(routes, kept.asked)
  route = fitting.first_where(each => kept.order == each.letters) else {
    expect reply.text_at("outcome") == if kept.is_revised { "outdated" } else { "no_route" }
    expect not reply.contains("order")
    expect kept.is_revised or (fitting.is_empty() and kept.order is none)
    return
  }

  expect reply.text_at("outcome") == "route" and order_at(reply, "route") == route.letters
  expect reply.int_at("route.bars") == route.bars and reply.int_at("route.pace") == pace
  expect reply.int_at("route.milliseconds") == route.milliseconds()
  expect reply.json_at("is_closest") == "{not kept.is_revised}"
  if not kept.is_revised {
    least_miss = fitting.map(each => each.miss(kept.asked.seconds)).min() else panic("one fits")
    expect route.miss(kept.asked.seconds) <= max(least_miss, 0.5) + 1e-6
  }

  var needed = copy route.letters, endings = List<List<List<Text>>>()
  for at in 0..route.letters.size {
    played = route.letters[..at + 1]
    ways_on = routes.filter(other => other.letters.first_items(at + 1) == played)
    var ending = order_at(reply, "route.cues.{at}.quickest_ending")
    expect model.is_quickest(ways_on, played + ending)
    endings.push([ending])
    needed.extend(ending)

    if reply.json_at("route.cues.{at}.quickest_ending.includes_passage") == "false" {
      ending = order_at(reply, "route.cues.{at}.ending_with_passage")
      endings[at].push(ending)
      needed.extend(ending)
    }

    expect model.is_quickest(
      ways_on.filter(way => way.has_passage(kept.asked.passage)),
      played + ending,
    )
  }

  tempos = sections.filter(each => needed.has(each.letter)).map(each => {
    json.object().text("letter", each.letter).int("tempo", each.tempo).finish()
  })

  expect reply.json_at("route.tempos") == "[{tempos.join(",")}]"

  place = model.last_spare_place(routes, kept.asked.passage, route.letters, endings)
  in_order = route.letters.flat_map(letter => sections.filter(each => each.letter == letter))
  expect_spare_repeat(reply, in_order, place)
}

fn expect_spare_repeat(reply: Reply, played: [Section], place: Int?) {
  lines = admin()
    .get("{path_of(reply)}/sheet").body
    .lines()
    .filter(line => line.starts_with("If running late"))
  at = place else {
    expect not reply.contains("spare_repeat") and lines.is_empty()
    return
  }

  Section { letter, bars, .. } = played[at]
  first_bar = 1 + played[..at].sum(each => each.bars)
  added = model.milliseconds_of(played[at])
  expect reply.json_at("route.spare_repeat") == spare_json(letter, first_bar, bars, added)

  // No drawn section lasts a minute.
  seconds = ((added + 500) / 1_000).zero_pad(2)
  expect lines == ["If running late: repeat {letter} at bar {first_bar} (adds 0:{seconds})"]
}

test "every procession stays true as it's planned, planned again and revised" (seed: u32) {
  with_server(() => {
    var rng = random.new(seed)
    (pat, viola) = (add_account("pat", :planner), add_account("viola", :player))
    var arrangements = List.filled_by(2, _ => model.random_ranged_sections(edit rng))
    var revisions = [1, 1], processions = List<Kept>()
    for sections in arrangements { _ = add_arrangement("Air", Score(sections)) }

    for _ in 0..12 {
      if rng.below(3) == 0 {
        at = rng.below(2)
        model.revise_at_random(edit arrangements[at], edit rng)
        expect revise(admin(), at + 1, revisions[at], arrangements[at]).status() == 200
        revisions[at] += 1
        for edit kept in processions {
          if kept.asked.arrangement_id == at + 1 { kept.is_revised = true }
        }
      } else {
        // Once there are three, one of them is planned again.
        asked = random_question(arrangements, edit rng)
        (reply, revision) = if processions.size < 3 {
          (plan(pat, asked), 1)
        } else {
          last = processions.remove(rng.below(3))
          path = "/processions/{last.id}"
          (replan(pat, path, asked, from_revision: last.revision), last.revision + 1)
        }

        order = if reply.text_at("outcome") == "route" {
          some(order_at(reply, "route"))
        } else {
          none
        }

        sections = arrangements[asked.arrangement_id - 1]
        (least, most) = allowed(asked)
        verdict = model.verdict(sections, asked.passage, least, most)
        planned = Kept { id: reply.int_at("id"), revision, asked, order, verdict }
        expect_answer(reply, planned, sections)
        processions.push(planned)
      }

      for kept in processions {
        expect_answer(
          viola.get("/processions/{kept.id}"),
          kept,
          arrangements[kept.asked.arrangement_id - 1],
        )
      }

      expect music_changed(pat)
        == processions.sorted_by(kept => kept.id).map(kept => kept.is_revised)
    }
  })
}
