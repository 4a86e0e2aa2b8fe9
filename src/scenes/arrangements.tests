// Entering, revising and deleting the music.
import json
import tasks
import server/scenarios { anonymous }
import ../access { Role }
import ../main { with_server }
import ../samples { canon, section }
import ../score { Score, Section }
import ./api {
  add_account, add_arrangement, admin, arrangement_json, order_at, plan, question, revise,
}

with main

fn with_range(range: Str) -> Text {
  arrangement_json("Air", [Section { letter: "A", bars: 8, tempo: 72, is_ending: true }])
    .replace(`"tempo":72`, `"tempo":72,` + range)
}

test "an arrangement is read back as it was entered, with its defaults filled in" {
  with_server(() => {
    (ann, viola) = (add_account("ann", :arranger), add_account("viola", :player))
    id = add_arrangement("Canon", canon(), by: ann)
    expect viola.get("/arrangements/{id}").json_at("sections") == json.encode(canon().sections)
    expect viola.get("/arrangements").text_at("items.0.title") == "Canon"
    expect viola.get("/arrangements/99").status() == 404
    expect anonymous().get("/arrangements/{id}").status() == 401

    plain =
      ann.post("/arrangements", `{"title":"Air","sections":[{"letter":"A","bars":8,"tempo":60}]}`)
    expect plain.status() == 201
    expect plain.json_at("sections.0")
      == `{"letter":"A","bars":8,"beats_per_bar":4,"tempo":60,"max_plays":1,"followed_by":[],"is_ending":false}`
  })
}

test "an arrangement that makes no sense is refused, and the reply says why" {
  with_server(() => {
    ann = add_account("ann", :arranger)
    twice = ann.post("/arrangements", arrangement_json("Air", [section("A", 4), section("A", 8)]))
    expect twice.status() == 400 and twice.text_at("error") == "Two sections have the letter A."
    stray = ann.post("/arrangements", arrangement_json("Air", [section("A", 4, "Z")]))
    expect stray.status() == 400 and stray.text_at("code") == "unknown_letter"
    expect ann.post("/arrangements", arrangement_json("Air", [])).text_at("code") == "section_count"

    good = arrangement_json("Air", [section("A", 4)])
    for (field, bad) in [
      (`"bars":4`, `"bars":0`),
      (`"tempo":60`, `"tempo":0`),
      (`"max_plays":1`, `"max_plays":17`),
      (`"letter":"A"`, `"letter":"A B"`),
      (`"Air"`, `"A\u0000"`),
    ] {
      expect ann.post("/arrangements", good.replace(field, bad)).status() == 400
    }

    expect ann.get("/arrangements").int_at("items.size") == 0
  })
}

test "a range has to hold its section's tempo, and is read back as it was entered" {
  with_server(() => {
    for range in [
      `"slowest_tempo":73`,
      `"slowest_tempo":9`,
      `"slowest_tempo":66.5`,
      `"fastest_tempo":71`,
      `"fastest_tempo":401`,
      `"slowest_tempo":76,"fastest_tempo":66`,
    ] {
      expect admin().post("/arrangements", with_range(range)).status() == 400
    }

    for range in [
      `"slowest_tempo":72,"fastest_tempo":72`,
      `"slowest_tempo":10,"fastest_tempo":400`,
      `"slowest_tempo":66`,
      `"fastest_tempo":76`,
    ] {
      id = admin().post("/arrangements", with_range(range)).int_at("id")
      expect admin().get("/arrangements/{id}").body.contains("\"tempo\":72,{range},\"max_plays\"")
    }

    refused = revise(admin(), 1, 1, [Section { ..section("A", 8), slowest_tempo: 61 }])
    expect refused.status() == 400
    expect refused.text_at("error") == "The tempo of A is outside its range."
  })
}

test "a null end of a range is left out, and letters that differ in case are two sections" {
  with_server(() => {
    body = `{"title":"Air","sections":[{"letter":"A","bars":1,"tempo":60,"slowest_tempo":null,"followed_by":["a"]},`
      + `{"letter":"a","bars":2,"tempo":60,"is_ending":true}]}`
    expect admin().post("/arrangements", body).status() == 201
    read_back = admin().get("/arrangements/1")
    expect read_back.text_at("sections.0.letter") == "A" and not read_back.contains("slowest_tempo")

    planned = plan(admin(), question(1, 12, "a"))
    expect order_at(planned, "route") == ["A", "a"]
    expect planned.int_at("route.milliseconds") == 12_000
  })
}

test "a letter has up to 12 characters" {
  with_server(() => {
    longest = arrangement_json("Air", [section("Variation012", 4)])
    expect admin().post("/arrangements", longest).status() == 201
    expect admin().post("/arrangements", longest.replace("012", "0123")).status() == 400
  })
}

test "an arranger enters the sections first, and marks joins and endings later" {
  with_server(() => {
    ann = add_account("ann", :arranger)
    bare = [section("A", 4), section("B", 8)]
    id = add_arrangement("Air", Score(bare), by: ann)
    expect revise(ann, id, 1, [section("A", 4, "Z")]).status() == 400
    expect revise(ann, 99, 1, bare).status() == 404
    expect revise(ann, id, 1, canon().sections).int_at("revision") == 2
    expect ann.get("/arrangements/{id}").json_at("sections") == json.encode(canon().sections)

    expect ann.delete("/arrangements/{id}").status() == 204
    expect ann.get("/arrangements/{id}").status() == 404
  })
}

test "when two arrangers revise at once, one is refused and the other's music is kept whole" {
  with_server(() => {
    arrangers = [add_account("ann", :arranger), add_account("bo", :arranger)]
    id = add_arrangement("Canon", canon(), by: arrangers[0])
    versions = [[section("A", 4), section("B", 4)], [section("X", 8), section("Y", 8)]]
    statuses = tasks.map_index(2, i => revise(arrangers[i], id, 1, versions[i]).status())
    expect statuses.sorted() == [200, 409]

    kept = versions[if statuses[0] == 200 { 0 } else { 1 }]
    expect arrangers[0].get("/arrangements/{id}").json_at("sections") == json.encode(kept)
  })
}

test "only arrangers and admins change the music" {
  with_server(() => {
    body = arrangement_json("Canon", canon().sections)
    for role in Role.all {
      (client, may_edit) = (add_account(role.name, role), role is :arranger | :admin)
      expect client.post("/arrangements", body).status() == if may_edit { 201 } else { 403 }

      id = add_arrangement("Canon", canon())
      expect revise(client, id, 1, canon().sections).status() == if may_edit { 200 } else { 403 }
      expect client.delete("/arrangements/{id}").status() == if may_edit { 204 } else { 403 }
    }
  })
}

test "an arrangement can't be deleted while a procession uses it" {
  with_server(() => {
    pat = add_account("pat", :planner)
    canon_id = add_arrangement("Canon", canon())
    id = plan(pat, question(canon_id, 70)).int_at("id")
    expect admin().delete("/arrangements/{canon_id}").status() == 409
    expect pat.delete("/processions/{id}").status() == 204
    expect admin().delete("/arrangements/{canon_id}").status() == 204
  })
}
