// What a planner is told when no route is found, as JSON and on the printed sheet.
import ../main { with_server }
import ../samples { air, air_with_slowest_a, canon, rondo }
import ./api { add_account, add_arrangement, admin, path_of, plan, question, replan, revise }

with main

test "if no route fits the time allowed, the answer says so" {
  with_server(() => {
    pat = add_account("pat", :planner)
    id = add_arrangement("Canon", canon())
    refused = plan(pat, question(id, 40, "C"))
    expect refused.text_at("outcome") == "no_route" and not refused.contains("order")
    expect refused.text_at("message") == "No route fits the time allowed."
    expect pat.get(path_of(refused)).body == refused.body

    // The shortest route is 24 s, and each margin counts only on its own side.
    for (asked, outcome) in [
      (question(id, 20).with_margins(under: 0, over: 4), "route"),
      (question(id, 20).with_margins(under: 9, over: 3), "no_route"),
      (question(id, 28).with_margins(under: 4, over: 0), "route"),
      (question(id, 28).with_margins(under: 3, over: 3), "no_route"),
    ] {
      expect plan(pat, asked).text_at("outcome") == outcome
    }
  })
}

test "a no_route has no spare repeat" {
  with_server(() => {
    expect plan(admin(), question(add_arrangement("Air in D", air()), 300)).body.ends_with(
      `"outcome":"no_route","message":"No route fits the time allowed.","nearest_shorter_milliseconds":150078,"nearest_are_exact":true}`
    )
    expect admin().get("/processions/1/sheet").body
      == "Bride\nNo route fits the time allowed.\nNearest shorter: 2:30\n"
  })
}

test "a no_route has the nearest lengths, which are saved with it and printed on its sheet" {
  with_server(() => {
    air_id = add_arrangement("Air in D", air())
    for (seconds, passage, fields, lines) in [
      (
        100,
        "B C",
        `"nearest_shorter_milliseconds":91896,"nearest_longer_milliseconds":106289,`,
        "Nearest shorter: 1:32\nNearest longer: 1:46\n",
      ),
      (60, "B C", `"nearest_longer_milliseconds":81026,`, "Nearest longer: 1:21\n"),
      (300, "B C", `"nearest_shorter_milliseconds":150078,`, "Nearest shorter: 2:30\n"),
      (100, "A A A", "", ""),
    ] {
      // Each is added, and also takes the place of the last in procession 1.
      asked = question(air_id, seconds, passage)
      for is_new in [true, false] {
        reply = if is_new { plan(admin(), asked) } else { replan(admin(), "/processions/1", asked) }

        path = path_of(reply)
        expect reply.text_at("outcome") == "no_route"
        expect reply.body.ends_with("allowed.\",{fields}\"nearest_are_exact\":true}")
        expect admin().get(path).body == reply.body
        expect admin().get("{path}/sheet").body == "Bride\nNo route fits the time allowed.\n{lines}"
      }
    }
  })
}

test "a time that's less than its margin has only a longer length" {
  with_server(() => {
    planned = plan(admin(), question(add_arrangement("Air in D", air()), 3))
    expect planned.text_at("outcome") == "no_route" and not planned.contains("nearest_shorter")
    expect planned.int_at("nearest_longer_milliseconds") == 33_263
    expect planned.json_at("nearest_are_exact") == "true"
    expect admin().get("/processions/1/sheet").body
      == "Bride\nNo route fits the time allowed.\nNearest longer: 0:33\n"
  })
}

test "the sheet doesn't round a nearest length into the time that was allowed" {
  with_server(() => {
    air_id = add_arrangement("Air in D", air())
    for (seconds, shorter, longer) in [
      (97, "1:31", "1:46"),
      (100, "1:32", "1:46"),
      (101, "1:32", "1:47"),
    ] {
      planned = plan(admin(), question(air_id, seconds, "B C"))
      expect planned.int_at("nearest_shorter_milliseconds") == 91_896
      expect planned.int_at("nearest_longer_milliseconds") == 106_289
      expect admin().get("{path_of(planned)}/sheet").body
        == "Bride\nNo route fits the time allowed.\nNearest shorter: {shorter}\nNearest longer: {longer}\n"
    }
  })
}

test "each margin moves only its own side's printed length" {
  with_server(() => {
    _ = plan(
      admin(),
      question(add_arrangement("Air in D", air()), 97, "B C").with_margins(under: 0, over: 9),
    )
    expect admin().get("/processions/1/sheet").body.lines()[2..]
      == ["Nearest shorter: 1:32", "Nearest longer: 1:47"]
  })
}

test "an undecided has the nearest lengths that were found, until the music is revised" {
  set_time_limit(120s)
  with_server(() => {
    planned = plan(admin(), question(add_arrangement("Rondo", rondo()), 495))
    expect planned.text_at("outcome") == "undecided"
    shorter = planned.int_at("nearest_shorter_milliseconds")
    expect 465_000 <= shorter <= 472_782 and not planned.contains("nearest_longer")
    expect planned.json_at("nearest_are_exact") == "false"
    expect admin().get("/processions/1").body == planned.body
    expect admin().get("/processions/1/sheet").body == """
      Bride
      {planned.text_at("message")}
      Nearest shorter: 7:{(shorter + 500) / 1_000 - 420}
      There may be nearer lengths.

      """

    expect revise(admin(), 1, 1, rondo().sections).status() == 200
    outdated = admin().get("/processions/1")
    expect outdated.text_at("outcome") == "outdated" and not outdated.contains("nearest")
  })
}

test "a route or an outdated answer has no nearest lengths" {
  with_server(() => {
    air_id = add_arrangement("Air in D", air())
    for _ in 0..2 { _ = plan(admin(), question(air_id, 100, "B C")) }

    expect not replan(admin(), "/processions/1", question(air_id, 94, "B C")).contains("nearest")
    expect not admin().get("/processions/1").contains("nearest")

    for at, tempo in [69, 70] {
      expect revise(admin(), air_id, at + 1, air_with_slowest_a(tempo)).status() == 200
      outdated = admin().get("/processions/2")
      expect outdated.text_at("outcome") == "outdated" and not outdated.contains("nearest")
      expect admin().get("/processions/2/sheet").body == "Bride\n{outdated.text_at("message")}\n"
    }
  })
}
