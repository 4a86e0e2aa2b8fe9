// What players are given when a route fits, as JSON and on the printed sheet.
import ../main { with_server }
import ../samples { air, canon, section }
import ../score { Score, Section }
import ./api { add_account, add_arrangement, admin, order_at, plan, question, replan, spare_json }

with main

// The way to V61 and the short way on from it both go through V60, which may only be played once.
fn bottleneck() -> Score {
  Score(List.filled_by(64, i => {
    joins = match i {
      59 => "V60"
      60 => "V61 V62"
      61 => "V60 V63"
      62 | 63 => ""
      else => "V{i + 1} V{i + 2}"
    }

    Section {
      ..section("V{i}", if i == 63 { 800 } else { 1 }, joins, is_ending: i >= 62),
      tempo: 300 + i,
    }
  }))
}

// ## The printed sheet

test "players can print the sheet" {
  with_server(() => {
    viola = add_account("viola", :player)
    canon_id = add_arrangement("Canon", canon())
    id = plan(admin(), question(canon_id, 70, "B C")).int_at("id")
    expect viola.get("/processions/{id}/sheet").body == """
      Bride
      Order: A B C D
      18 bars, 1:12
      If running late: repeat B at bar 5 (adds 0:16)

      Section  Bar  Time  To end early   With the passage
      A        1    0:00  then D (0:08)  then B C D (0:56)
      B        5    0:16  end here       then C D (0:40)
      C        9    0:32  then D (0:08)  then D (0:08)
      D        17   1:04  end here       end here

      Plan 1, for revision 1 of Canon

      """

    unmet = plan(admin(), question(canon_id, 5)).int_at("id")
    expect viola.get("/processions/{unmet}/sheet").body
      == "Bride\nNo route fits the time allowed.\nNearest longer: 0:24\n"
    expect plan(admin(), question(canon_id, 70, name: "Bride\nOrder: A")).status() == 400
    expect add_account("pat", :planner).get("/processions/{id}/sheet").status() == 404
  })
}

test "a name can't add a line of directions to the sheet" {
  with_server(() => {
    pat = add_account("pat", :planner)
    id = add_arrangement("Canon", canon())
    for name in ["Bride\u{2028}Order: A D", "Bride\u{85}Order: A D"] {
      expect plan(pat, question(id, 70, name: name)).status() == 400
    }
  })
}

test "the sheet says when there may be quicker endings with the passage" {
  set_time_limit(120s)
  with_server(() => {
    planned = plan(admin(), question(add_arrangement("Variations", bottleneck()), 574, "V61"))
    expect order_at(planned, "route") == List.filled_by(62, i => "V{i}") + ["V63"]
    expect planned.json_at("route.passage_endings_are_quickest") == "false"
    expect admin()
      .get("/processions/1/sheet").body
      .ends_with(
        "end here\n\nThere may be quicker endings with the passage.\nPlan 1, for revision 1 of Variations\n"
      )
  })
}

// ## Paces

test "a route that fits at the marked tempos keeps them, and its sheet doesn't list them" {
  with_server(() => {
    planned = plan(admin(), question(add_arrangement("Air in D", air()), 110, "B C"))
    expect planned.int_at("route.pace") == 100 and planned.int_at("route.milliseconds") == 112_000
    expect planned.json_at("route.tempos")
      == `[{"letter":"A","tempo":72},{"letter":"B","tempo":72},{"letter":"C","tempo":90},{"letter":"Coda","tempo":60}]`
    expect admin().get("/processions/1/sheet").body == """
      Bride
      Order: A B C A Coda
      38 bars, 1:52
      If running late: repeat B at bar 9 (adds 0:27)

      Section  Bar  Time  To end early      With the passage
      A        1    0:00  then Coda (0:08)  then B C Coda (0:59)
      B        9    0:27  end here          then C Coda (0:32)
      C        17   0:53  then Coda (0:08)  then Coda (0:08)
      A        29   1:17  then Coda (0:08)  then Coda (0:08)
      Coda     37   1:44  end here          end here

      Plan 1, for revision 1 of Air in D

      """
  })
}

test "a route at another pace is saved with it, and its sheet lists the tempos" {
  with_server(() => {
    air_id = add_arrangement("Air in D", air())
    planned = plan(admin(), question(air_id, 94, "B C"))
    expect planned.int_at("route.pace") == 95 and planned.json_at("is_closest") == "true"
    expect planned.int_at("route.cues.0.quickest_ending.milliseconds") == 8_000
    expect planned.int_at("route.cues.0.ending_with_passage.milliseconds") == 61_352
    expect admin().get("/processions/1").body == planned.body
    expect admin().get("/processions/1/sheet").body == """
      Bride
      Order: A B C Coda
      30 bars, 1:30
      Tempos: A 68, B 68, C 86, Coda 60
      If running late: repeat B at bar 9 (adds 0:28)

      Section  Bar  Time  To end early      With the passage
      A        1    0:00  then Coda (0:08)  then B C Coda (1:01)
      B        9    0:28  end here          then C Coda (0:33)
      C        17   0:56  then Coda (0:08)  then Coda (0:08)
      Coda     29   1:22  end here          end here

      Plan 1, for revision 1 of Air in D

      """

    for (seconds, pace) in [(154, 92), (110, 100)] {
      changed = replan(admin(), "/processions/1", question(air_id, seconds, "B C"))
      expect changed.int_at("route.pace") == pace
      expect admin().get("/processions/1").body == changed.body
    }
  })
}

// ## The spare repeat

test "a route has a spare repeat, which its bars and time don't count" {
  with_server(() => {
    planned = plan(admin(), question(add_arrangement("Air in D", air()), 85))
    expect planned.json_at("route.order") == `["A","B","C","Coda"]`
    expect planned.int_at("route.pace") == 100 and planned.int_at("route.cues.size") == 4
    expect planned.int_at("route.bars") == 30 and planned.int_at("route.milliseconds") == 85_333
    expect planned.json_at("route.spare_repeat") == spare_json("B", 9, 8, 26_667)
    expect admin().get("/processions/1/sheet").body == """
      Bride
      Order: A B C Coda
      30 bars, 1:25
      If running late: repeat B at bar 9 (adds 0:27)

      Section  Bar  Time  To end early      With the passage
      A        1    0:00  then Coda (0:08)  then Coda (0:08)
      B        9    0:27  end here          end here
      C        17   0:53  then Coda (0:08)  then Coda (0:08)
      Coda     29   1:17  end here          end here

      Plan 1, for revision 1 of Air in D

      """
  })
}

test "a spare repeat is timed at the route's pace" {
  with_server(() => {
    planned = plan(admin(), question(add_arrangement("Air in D", air()), 94))
    expect planned.json_at("route.order") == `["A","B","C","Coda"]`
    expect planned.int_at("route.pace") == 95
    expect planned.json_at("route.spare_repeat") == spare_json("B", 9, 8, 28_235)
    expect admin().get("/processions/1/sheet").body.lines()[3..6]
      == ["Tempos: A 68, B 68, C 86, Coda 60", "If running late: repeat B at bar 9 (adds 0:28)", ""]
  })
}

test "the spare repeat can be the route's final section" {
  with_server(() => {
    music = Score([section("A", 4, "A", max_plays: 4, is_ending: true)])
    planned = plan(admin(), question(add_arrangement("Air", music), 32))
    expect planned.json_at("route.order") == `["A","A"]`
    expect planned.json_at("route.spare_repeat") == spare_json("A", 5, 4, 16_000)
  })
}

test "there's no spare repeat if no section may follow itself" {
  with_server(() => {
    music =
      Score([section("A", 8, "B", max_plays: 2), section("B", 2, max_plays: 2, is_ending: true)])
    planned = plan(admin(), question(add_arrangement("Air", music), 40))
    expect planned.json_at("route.order") == `["A","B"]` and not planned.contains("spare_repeat")
    expect admin().get("/processions/1/sheet").body == """
      Bride
      Order: A B
      10 bars, 0:40

      Section  Bar  Time  To end early   With the passage
      A        1    0:00  then B (0:08)  then B (0:08)
      B        9    0:32  end here       end here

      Plan 1, for revision 1 of Air

      """
  })
}
