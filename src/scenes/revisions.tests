// What becomes of a procession when its arrangement is revised.
import random
import tasks
import ../main { with_server }
import ../model
import ../samples { air, air_with_slowest_a, canon, canon_without_cut, letters, section }
import ../score { Score, Section }
import ./api {
  Question, add_account, add_arrangement, admin, last_line, music_changed, order_at, path_of, plan,
  question, replan, revise, spare_json,
}

with main

// The margins are wide, so that the route outlasts most revisions.
fn loose_question(edit rng: random.Rng) -> Question {
  question(1 + rng.below(2), 30 + rng.below(120), ["", "B C"][rng.below(2)], "Bride {rng.below(2)}")
    .with_margins(under: 100, over: 100)
}

// ## Saved answers

test "a withdrawn join is never shown, in a route or in an early ending" {
  with_server(() => {
    pat = add_account("pat", :planner)
    canon_id = add_arrangement("Canon", canon())
    short = path_of(plan(pat, question(canon_id, 24)))
    long = path_of(plan(pat, question(canon_id, 72, "C")))
    unmet = path_of(plan(pat, question(canon_id, 5)))
    expect pat.get(short).json_at("route.order") == `["A","D"]`
    expect pat.get(long).json_at("route.cues.0.quickest_ending.order") == `["D"]`

    expect revise(admin(), canon_id, 1, canon_without_cut()).status() == 200
    expect pat.get(short).text_at("outcome") == "outdated" and not pat.get(short).contains("order")
    expect pat.get(long).json_at("route.order") == `["A","B","C","D"]`
    expect pat.get(long).json_at("route.cues.0.quickest_ending.order") == `["B"]`
    expect pat.get(unmet).text_at("outcome") == "outdated"

    expect replan(pat, short, question(canon_id, 24)).text_at("outcome") == "no_route"
    expect pat.get(short).text_at("outcome") == "no_route"
    expect replan(pat, short, question(canon_id, 30)).json_at("route.order") == `["A","B"]`
    expect pat.get(short).json_at("route.order") == `["A","B"]`
  })
}

test "after a revision a route keeps its pace, and its tempos are worked out afresh" {
  with_server(() => {
    air_id = add_arrangement("Air in D", air())
    _ = plan(admin(), question(air_id, 94, "B C"))

    expect revise(admin(), air_id, 1, air_with_slowest_a(69)).status() == 200
    standing = admin().get("/processions/1")
    expect standing.int_at("route.pace") == 95 and standing.int_at("route.tempos.0.tempo") == 69
    expect standing.int_at("route.milliseconds") == 89_178
    expect standing.json_at("is_closest") == "false"

    expect revise(admin(), air_id, 2, air_with_slowest_a(70)).status() == 200
    expect admin().get("/processions/1").text_at("outcome") == "outdated"
  })
}

test "a route keeps its pace when it would now fit at the marked tempos, until it's planned again" {
  with_server(() => {
    asked = question(add_arrangement("Air in D", air()), 94, "B C")
    planned = plan(admin(), asked)
    expect order_at(planned, "route") == ["A", "B", "C", "Coda"]
    expect planned.int_at("route.pace") == 95

    var sections = air().sections
    sections[3].bars = 3
    expect revise(admin(), asked.arrangement_id, 1, sections).status() == 200
    kept = admin().get("/processions/1")
    expect kept.int_at("route.pace") == 95 and kept.int_at("route.milliseconds") == 93_587
    expect kept.json_at("is_closest") == "false"

    again = replan(admin(), "/processions/1", asked)
    expect order_at(again, "route") == ["A", "B", "C", "Coda"]
    expect again.int_at("route.pace") == 100 and again.int_at("route.milliseconds") == 89_333
    expect again.json_at("is_closest") == "true"
    expect not admin().get("/processions/1/sheet").contains("Tempos:")
  })
}

test "a revision can move the spare repeat, or take it away" {
  with_server(() => {
    air_id = add_arrangement("Air in D", air())
    _ = plan(admin(), question(air_id, 85))
    var sections = air().sections

    sections[1].followed_by = letters("C")
    expect revise(admin(), air_id, 1, sections).status() == 200
    moved = admin().get("/processions/1")
    expect moved.json_at("route.order") == `["A","B","C","Coda"]`
    expect moved.json_at("route.spare_repeat") == spare_json("A", 1, 8, 26_667)
    expect admin().get("/processions/1/sheet").body.lines()[3]
      == "If running late: repeat A at bar 1 (adds 0:27)"

    sections[0].followed_by = letters("B Coda")
    expect revise(admin(), air_id, 2, sections).status() == 200
    without = admin().get("/processions/1")
    expect without.json_at("route.order") == `["A","B","C","Coda"]`
    expect not without.contains("spare_repeat")
    expect not admin().get("/processions/1/sheet").contains("If running late")
  })
}

// ## Telling that a sheet is old

test "after a revision the sheet's last line is another, and the list says that the music changed" {
  with_server(() => {
    air_id = add_arrangement("Air in D", air())
    _ = plan(admin(), question(air_id, 110, "B C"))
    expect plan(admin(), question(air_id, 53)).json_at("route.order") == `["A","B"]`
    _ = plan(admin(), question(add_arrangement("Air in D", air()), 53))
    printed = admin().get("/processions/1/sheet").body
    expect printed.ends_with("end here\n\nPlan 1, for revision 1 of Air in D\n")
    expect music_changed(admin()) == [false, false, false]

    var sections = air().sections
    sections[1].is_ending = false
    expect revise(admin(), air_id, 1, sections, title: "Air in D").status() == 200
    expect music_changed(admin()) == [true, true, false]
    for id in [1, 2] {
      expect admin().get("/processions/{id}").int_at("revision") == 1
    }

    expect admin().get("/processions/1/sheet").body == """
      Bride
      Order: A B C A Coda
      38 bars, 1:52
      If running late: repeat B at bar 9 (adds 0:27)

      Section  Bar  Time  To end early        With the passage
      A        1    0:00  then Coda (0:08)    then B C Coda (0:59)
      B        9    0:27  then C Coda (0:32)  then C Coda (0:32)
      C        17   0:53  then Coda (0:08)    then Coda (0:08)
      A        29   1:17  then Coda (0:08)    then Coda (0:08)
      Coda     37   1:44  end here            end here

      Plan 1, for revision 2 of Air in D

      """
    expect admin().get("/processions/2/sheet").body
      == "Bride\nThe arrangement has changed, so this procession has to be planned again.\n"

    again = replan(admin(), "/processions/1", question(air_id, 110, "B C"), from_revision: 1)
    expect again.status() == 200
    expect music_changed(admin()) == [false, true, false]
    expect last_line(admin().get("/processions/1/sheet").body)
      == "Plan 2, for revision 2 of Air in D"
  })
}

// Two arrangements begin alike, and have one title, and the procession moves between them.
test "a new title alone counts as a revision" {
  with_server(() => {
    air_id = add_arrangement("Air in D", air())
    for seconds in [110, 100] { _ = plan(admin(), question(air_id, seconds, "B C")) }
    printed = admin().get("/processions/1/sheet").body
    expect revise(admin(), air_id, 1, air().sections, title: "Air").status() == 200

    standing = admin().get("/processions/1")
    expect order_at(standing, "route") == ["A", "B", "C", "A", "Coda"]
    expect standing.int_at("route.pace") == 100 and standing.json_at("is_closest") == "false"
    expect admin().get("/processions/1/sheet").body
      == printed.replace(last_line(printed), "Plan 1, for revision 2 of Air")
    expect admin().get("/processions/2").text_at("outcome") == "outdated"
    expect music_changed(admin()) == [true, true]
  })
}

test "a procession that's moved to other music no longer depends on the first" {
  with_server(() => {
    air_id = add_arrangement("Air in D", air())
    chord_id = add_arrangement("Chord", Score([section("A", 1, is_ending: true)]))
    path = path_of(plan(admin(), question(air_id, 85)))
    expect revise(admin(), air_id, 1, air().sections).status() == 200
    expect music_changed(admin()) == [true]

    expect replan(admin(), path, question(chord_id, 4)).status() == 200
    expect music_changed(admin()) == [false]
    sheet = admin().get("{path}/sheet").body
    expect sheet.lines()[2] == "1 bar, 0:04"
    expect last_line(sheet) == "Plan 2, for revision 1 of Chord"

    expect admin().delete("/arrangements/{air_id}").status() == 204
    expect admin().delete("/arrangements/{chord_id}").status() == 409
    expect admin().delete(path).status() == 204
  })
}

test "two sheets of a procession that differ anywhere differ in their last line" (seed: u32) {
  with_server(() => {
    var rng = random.new(seed), printed = List<Text>(), revisions = [1, 1]
    for id in [1, 2] { expect add_arrangement("Air in D", air()) == id }
    _ = plan(admin(), loose_question(edit rng))
    for _ in 0..20 {
      sheet = admin().get("/processions/1/sheet").body
      if sheet.contains("Order:") {
        for earlier in printed {
          expect earlier == sheet or last_line(earlier) != last_line(sheet)
        }

        printed.push(sheet)
      }

      if rng.below(3) == 0 {
        _ = replan(admin(), "/processions/1", loose_question(edit rng))
      } else {
        var sections = air().sections
        model.revise_at_random(edit sections, edit rng)
        at = rng.below(2)
        expect revise(admin(), at + 1, revisions[at], sections, title: "Air in D").status() == 200
        revisions[at] += 1
      }
    }
  })
}

// ## At the same time

test "a join that's withdrawn while a route is being planned isn't shown afterward" {
  with_server(() => {
    pat = add_account("pat", :planner)
    canon_id = add_arrangement("Canon", canon())
    replies = simulate(only: [], () => tasks.map_index(2, i => {
      if i == 0 {
        plan(pat, question(canon_id, 24))
      } else {
        revise(admin(), canon_id, 1, canon_without_cut())
      }
    }))

    expect replies[0].status() == 201 and replies[1].status() == 200
    was_first = replies[0].text_at("outcome") == "route"
    expect pat.get(path_of(replies[0])).text_at("outcome")
      == if was_first { "outdated" } else { "no_route" }
  })
}

test "a player who reads during a revision and a new plan sees each of them whole or not at all" {
  with_server(() => {
    pat = add_account("pat", :planner)
    canon_id = add_arrangement("Canon", canon())
    viola = add_account("viola", :player)
    path = path_of(plan(pat, question(canon_id, 24)))
    replies = simulate(only: [], () => tasks.map_index(3, i => match i {
      0 => viola.get(path)
      1 => replan(pat, path, question(canon_id, 72, "C"), from_revision: 1)
      else => revise(admin(), canon_id, 1, canon_without_cut())
    }))

    expect replies.all(reply => reply.status() == 200)
    seen = replies[0]
    if seen.int_at("seconds") == 72 {
      expect seen.json_at("route.order") == `["A","B","C","D"]`
    } else {
      expect seen.text_at("outcome") == "outdated" or seen.json_at("route.order") == `["A","D"]`
    }

    expect viola.get(path).json_at("route.order") == `["A","B","C","D"]`
    expect viola.get(path).json_at("route.cues.0.quickest_ending.order") == `["B"]`
  })
}

test "a sheet that's printed during a revision and a new plan is named for what it shows" {
  with_server(() => {
    canon_id = add_arrangement("Canon", canon())
    _ = plan(admin(), question(canon_id, 72, "C"))
    replies = simulate(only: [], () => tasks.map_index(3, i => match i {
      0 => admin().get("/processions/1/sheet")
      1 => replan(admin(), "/processions/1", question(canon_id, 72, "C", "Groom"), from_revision: 1)
      else => revise(admin(), canon_id, 1, canon_without_cut())
    }))

    sheet = replies[0].body
    planned = if sheet.starts_with("Bride") { 1 } else { 2 }
    music = if sheet.contains("0:00  then D") { "1 of Canon" } else { "2 of Revised" }
    expect last_line(sheet) == "Plan {planned}, for revision {music}"
  })
}

test "an arrangement that's deleted during a plan is either kept, or has no procession" {
  with_server(() => {
    pat = add_account("pat", :planner)
    canon_id = add_arrangement("Canon", canon())
    statuses = simulate(only: [], () => tasks.map_index(2, i => {
      if i == 0 {
        plan(pat, question(canon_id, 24)).status()
      } else {
        admin().delete("/arrangements/{canon_id}").status()
      }
    }))

    // The plan gets 409 if the arrangement goes after it has been searched.
    expect statuses is [201, 409] | [404, 204] | [409, 204]
    expect pat.get("/processions").int_at("items.size") == if statuses[0] == 201 { 1 } else { 0 }
    if statuses[0] == 201 {
      expect pat.get("/processions/1").text_at("outcome") == "route"
    }
  })
}
