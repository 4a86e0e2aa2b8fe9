// Adding, reading, changing and deleting processions.
import json
import server/scenarios { Reply, kill, start }
import ../main { with_server }
import ../samples { air, canon, section }
import ./api {
  Question, add_account, add_arrangement, admin, order_at, path_of, plan, question, replan, revise,
}

with main

// Each field differs between these two, and the margins differ from each other. NULL is a letter
// that an array in SQL could mistake for no value.
const two_questions: List<Question> = [
  question(1, 70, "B C", "Bride").with_margins(under: 1, over: 2),
  question(2, 23, "NULL", "Groom").with_margins(under: 3, over: 0),
]

// The reply has the question's fields side by side, as they were sent.
fn echoes(reply: Reply, asked: Question) -> Bool {
  reply.contains(json.encode(asked).trim_prefix("\{").trim_suffix("}"))
}

// ## Saving and reading

test "a planner gets a route, and players read the same one after a restart" {
  with_server(() => {
    (pat, viola) = (add_account("pat", :planner), add_account("viola", :player))
    planned = plan(pat, question(add_arrangement("Canon", canon()), 70, "B C"))
    expect planned.status() == 201 and planned.text_at("outcome") == "route"
    expect planned.json_at("route.order") == `["A","B","C","D"]`
    expect planned.int_at("route.bars") == 18 and planned.int_at("route.milliseconds") == 72_000
    expect planned.json_at("route.cues.0.quickest_ending")
      == `{"order":["D"],"bars":2,"milliseconds":8000,"includes_passage":false}`
    expect planned.json_at("route.cues.0.ending_with_passage.order") == `["B","C","D"]`

    kill()
    start([])
    expect viola.get(path_of(planned)).body == planned.body
    expect viola.get("/processions").text_at("items.0.name") == "Bride"
  })
}

test "a procession is read back as it was asked, when it's added and when it's changed" {
  with_server(() => {
    pat = add_account("pat", :planner)
    revised = [section("A", 2, "NULL"), section("NULL", 3, is_ending: true)]
    for id in [1, 2] { expect add_arrangement("Canon", canon()) == id }
    expect revise(admin(), 2, 1, revised).status() == 200

    orders = [`["A","B","C","D"]`, `["A","NULL"]`]
    for first in 0..2 {
      added = plan(pat, two_questions[first])
      path = path_of(added)
      expect echoes(added, two_questions[first])
      expect added.json_at("route.order") == orders[first] and added.json_at("is_closest") == "true"
      expect pat.get(path).body == added.body

      changed = replan(pat, path, two_questions[1 - first])
      expect echoes(changed, two_questions[1 - first])
      expect changed.json_at("route.order") == orders[1 - first]
      expect pat.get(path).body == changed.body
    }
  })
}

test "margins and a passage that are left out take their defaults, in a POST and in a PUT" {
  with_server(() => {
    usual = question(add_arrangement("Air in D", air()), 85).with_margins(under: 5, over: 5)
    added = admin().post("/processions", `{"name":"Bride","arrangement_id":1,"seconds":85}`)
    expect echoes(added, usual)

    unusual = question(1, 85, "B C").with_margins(under: 1, over: 2)
    expect echoes(replan(admin(), path_of(added), unusual), unusual)
    bare = `{"revision":2,"name":"Bride","arrangement_id":1,"seconds":85}`
    expect echoes(admin().put(path_of(added), bare), usual)
  })
}

test "changing or deleting a procession leaves the others alone" {
  with_server(() => {
    pat = add_account("pat", :planner)
    canon_id = add_arrangement("Canon", canon())
    kept = plan(pat, question(canon_id, 70, "B C"))
    other = path_of(plan(pat, question(canon_id, 40)))
    expect replan(pat, other, question(canon_id, 24, name: "Groom")).status() == 200
    expect pat.delete(other).status() == 204
    expect pat.get(path_of(kept)).body == kept.body
  })
}

test "a question that makes no sense is refused, and isn't saved" {
  with_server(() => {
    pat = add_account("pat", :planner)
    id = add_arrangement("Canon", canon())
    expect plan(pat, question(id, 70, "A C")).text_at("error")
      == "The arranger hasn't approved going from A to C."
    expect plan(pat, question(id, 70, "Z")).text_at("code") == "unknown_letter"
    expect plan(pat, question(id, 0)).status() == 400
    expect plan(pat, question(id, 3_601)).status() == 400
    expect plan(pat, question(99, 70)).status() == 404
    expect pat.get("/processions").int_at("items.size") == 0
  })
}

test "a name has up to 200 characters, however many bytes they take" {
  with_server(() => {
    id = add_arrangement("Canon", canon())
    expect plan(admin(), question(id, 70, name: "é".repeat(200))).status() == 201
    expect plan(admin(), question(id, 70, name: "é".repeat(201))).status() == 400
  })
}

test "each page of a planner's list has their own processions, and whether the music changed" {
  with_server(() => {
    pat = add_account("pat", :planner)
    for id in [1, 2] { expect add_arrangement("Air in D", air()) == id }
    expect revise(admin(), 1, 1, air().sections).status() == 200
    for client in [pat, admin()] { _ = plan(client, question(2, 85)) }
    _ = plan(pat, question(1, 5))
    expect revise(admin(), 2, 1, air().sections).status() == 200

    first = pat.get("/processions?limit=1")
    expect first.json_at("items")
      == `[{"id":1,"name":"Bride","arrangement_id":2,"seconds":85,"music_changed":true}]`
    expect pat.get("/processions?after={first.text_at("next")}").json_at("items")
      == `[{"id":3,"name":"Bride","arrangement_id":1,"seconds":5,"music_changed":false}]`
  })
}

// ## Retries

test "a retry doesn't plan twice, even if a reply is lost" {
  with_server(() => {
    pat = add_account("pat", :planner).with_header("idempotency-key", "k")
    asked = question(add_arrangement("Canon", canon()), 70, "C")
    _ = simulate(only: [:lost_reply], () => plan(pat, asked))
    expect plan(pat, asked).json_at("route.order") == `["A","B","C","D"]`
    expect pat.get("/processions").int_at("items.size") == 1
  })
}

test "a retried PUT gets its first reply, and another planner's gets 404 from any revision" {
  with_server(() => {
    (pat, sam) = (add_account("pat", :planner), add_account("sam", :planner))
    asked = question(add_arrangement("Air in D", air()), 85)
    with_key = pat.with_header("idempotency-key", "k")
    _ = plan(pat, asked)
    first = replan(with_key, "/processions/1", asked, from_revision: 1)
    expect first.status() == 200 and first.int_at("revision") == 2

    retried = replan(with_key, "/processions/1", asked, from_revision: 1)
    expect retried.status() == 200 and retried.body == first.body
    for revision in [1, 2] {
      expect replan(sam, "/processions/1", asked, from_revision: revision).status() == 404
    }

    expect pat.get("/processions/1").body == first.body
  })
}

test "a retry gets its first reply after a revision, and 409 once the procession is deleted" {
  with_server(() => {
    with_key = admin().with_header("idempotency-key", "k")
    asked = question(add_arrangement("Air in D", air()), 53)
    first = plan(with_key, asked)
    expect order_at(first, "route") == ["A", "B"]

    var sections = air().sections
    sections[1].is_ending = false
    expect revise(admin(), asked.arrangement_id, 1, sections).status() == 200
    retried = plan(with_key, asked)
    expect retried.status() == 201 and retried.body == first.body
    expect admin().get(path_of(first)).text_at("outcome") == "outdated"

    expect admin().delete(path_of(first)).status() == 204
    refused = plan(with_key, asked)
    expect refused.status() == 409 and refused.text_at("code") == "already_done"
    expect admin().get("/processions").int_at("items.size") == 0
  })
}
