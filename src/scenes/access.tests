// Who may reach a procession, and that no planner learns of another's.
import json
import server/access_test { Customer }
import server/scenarios { anonymous }
import server/test_db
import server/two_worlds
import ../access { Role }
import ../main { with_server }
import ../samples { canon, canon_without_cut }
import ../score { Section }
import ./api {
  Question, add_account, add_arrangement, admin, path_of, plan, question, replan, revise,
}

with main

fn set_up_planner(name: Str) -> Customer {
  planner = add_account(name, :planner)
  var revised = canon_without_cut()
  revised[0] = Section { ..revised[0], slowest_tempo: 56, fastest_tempo: 66 }
  _ = revise(admin(), add_arrangement("Canon", canon()), 1, revised)
  asked = question(add_arrangement("Canon", canon()), 70, "B C", name)
  for _ in 0..2 { _ = replan(planner, path_of(plan(planner, asked)), asked) }

  _ = planner.get("/processions?after={planner.get("/processions?limit=1").text_at("next")}")
  (arranger, player) = (add_account("arranger", :arranger), add_account("player", :player))
  Customer {
    people: [planner],
    staff: [admin(), arranger, player],
    staff_only: ["/accounts/*", "POST PUT DELETE /arrangements/*"],
    refused: [(arranger, "/accounts/*"), (player, "POST PUT DELETE /*")],
    never_changes: [
      ([planner, player], "select * from arrangement"),
      ([planner, player], "select * from section"),
      ([player], "select * from procession"),
      ([planner, player, arranger], "select id, name, role, token_hash::text from account"),
    ],
  }
}

// ## Roles

test "the quartet sees every procession, a planner only their own, and players can't plan" {
  with_server(() => {
    pat = add_account("pat", :planner)
    asked = question(add_arrangement("Canon", canon()), 70)
    id = plan(pat, asked).int_at("id")
    for role in Role.all {
      client = add_account(role.name, role)
      expect client.get("/processions/{id}").status() == if role == :planner { 404 } else { 200 }
      expect client.get("/processions").contains("Bride") == (role != :planner)
      own = Question { ..asked, name: "Groom" }
      expect plan(client, own).status() == if role == :player { 403 } else { 201 }
    }
  })
}

test "only its planner, an arranger or an admin changes a procession" {
  with_server(() => {
    pat = add_account("pat", :planner)
    asked = question(add_arrangement("Canon", canon()), 70)
    for (role, changed, deleted) in [
      (Role.player, 403, 403),
      (Role.planner, 404, 404),
      (Role.arranger, 200, 204),
      (Role.admin, 200, 204),
    ] {
      (client, path) = (add_account(role.name, role), path_of(plan(pat, asked)))
      shorter = Question { ..asked, seconds: 24 }
      expect replan(client, path, shorter, from_revision: 1).status() == changed
      expect pat.get(path).int_at("seconds") == if changed == 200 { 24 } else { 70 }
      expect client.delete(path).status() == deleted
      expect pat.get(path).status() == if deleted == 204 { 404 } else { 200 }
    }
  })
}

// ## Keeping planners apart

// This finds each route by itself, and fails if one planner can see or change another's data.
test "each route keeps planners apart" {
  set_time_limit(5m)
  access_test.run(
    with_server,
    set_up_planner,
    [:shared("GET /arrangements/*"), :shared_input("POST PUT /processions/*", "arrangement_id")],
    read_rows: test_db.rows,
  )
}

test "a planner can't tell what another has planned" {
  set_time_limit(5m)
  two_worlds.run(with_server, worlds => {
    (pat, sam) = (add_account("pat", :planner), add_account("sam", :planner))
    (canon_id, air_id) = (add_arrangement("Canon", canon()), add_arrangement("Air", canon()))
    _ = plan(sam, question(canon_id, 70, "B C", "Groom"))
    secret = worlds.secretly_either(
      owner: pat,
      outsiders: [sam, anonymous()],
      () => plan(pat, question(canon_id, 70, "B C", "Groom")),
      () => plan(pat, question(air_id, 5, "", "Duchess")),
    )

    _ = plan(sam, question(air_id, 24))
    for revision in [1, 2] {
      asked = question(canon_id, 70, "B C", "Groom")
      _ = replan(sam, path_of(secret), asked, from_revision: revision)
    }

    worlds.also_get(["/processions?limit=1", "/processions?limit=2"])
  })
}

// Ids come from one counter, so a new procession's id does tell how many came before it.
test "a planner can't tell whether an id is another's or nobody's" {
  set_time_limit(5m)
  two_worlds.run(with_server, worlds => {
    (pat, sam) = (add_account("pat", :planner), add_account("sam", :planner))
    asked = question(add_arrangement("Canon", canon()), 70, "B C")
    _ = plan(sam, asked)
    path = path_of(plan(pat, asked))
    _ = worlds.secretly(owner: pat, outsiders: [sam, anonymous()], () => pat.delete(path))

    _ = sam.put(path, json.encode(asked))
    _ = replan(sam, path, asked, from_revision: 1)
    _ = replan(sam, path, asked, from_revision: 2)
    _ = replan(sam, path, Question { ..asked, passage: ["Z", "C"] }, from_revision: 1)
    worlds.also_get([path, "{path}/sheet", "/processions?limit=1"])
  })
}

test "another planner's idempotency key doesn't fetch their reply" {
  with_server(() => {
    pat = add_account("pat", :planner).with_header("idempotency-key", "k")
    sam = add_account("sam", :planner).with_header("idempotency-key", "k")
    asked = question(add_arrangement("Canon", canon()), 70)
    expect plan(pat, asked).int_at("id") == 1
    expect plan(sam, asked).int_at("id") == 2
  })
}
