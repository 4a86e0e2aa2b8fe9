// A PUT has to begin from the procession's present revision.
import json
import random
import tasks
import server/scenarios { TestClient }
import ../main { with_server }
import ../samples { air }
import ./api { Question, add_account, add_arrangement, admin, plan, question, replan }

with main

// What a client keeps of a procession, and sends back with its change.
fn read_copy(client: TestClient) -> Question {
  json.decode<Question>(client.get("/processions/1").body)
}

test "a PUT from an older copy is refused, and the couple keep their passage" {
  with_server(() => {
    air_id = add_arrangement("Air in D", air())
    planned = plan(admin(), question(air_id, 85))
    expect planned.json_at("route.order") == `["A","B","C","Coda"]`
    expect planned.int_at("revision") == 1

    with_passage = replan(admin(), "/processions/1", question(air_id, 85, "B C"), from_revision: 1)
    expect with_passage.status() == 200 and with_passage.int_at("revision") == 2
    expect with_passage.int_at("seconds") == 85 and with_passage.json_at("passage") == `["B","C"]`

    shorter = question(air_id, 60)
    stale = replan(admin(), "/processions/1", shorter, from_revision: 1)
    expect stale.status() == 409 and stale.text_at("code") == "stale_revision"
    expect admin().put("/processions/1", json.encode(shorter)).status() == 400
    expect admin().get("/processions/1").body == with_passage.body

    current = replan(admin(), "/processions/1", shorter, from_revision: 2)
    expect current.json_at("route.order") == `["A","A","Coda"]` and current.int_at("revision") == 3
  })
}

test "of two PUTs from one revision, one is saved and the other refused, in any order" {
  with_server(() => {
    (air_id, seconds) = (add_arrangement("Air in D", air()), [110, 60])
    _ = plan(admin(), question(air_id, 85))
    replies = simulate(only: [], () => tasks.map_index(2, i => {
      replan(admin(), "/processions/1", question(air_id, seconds[i]), from_revision: 1)
    }))

    expect replies.map(reply => reply.status()).sorted() == [200, 409]
    saved = replies[if replies[0].status() == 200 { 0 } else { 1 }]
    expect admin().get("/processions/1").body == saved.body and saved.int_at("revision") == 2
  })
}

test "a PUT that's refused doesn't raise the revision, and a POST can't choose one" {
  with_server(() => {
    air_id = add_arrangement("Air in D", air())
    asked = question(air_id, 85)
    planned = plan(admin(), asked)
    for (bad, revision, status) in [
      (question(air_id, 85, "A C"), 1, 400),
      (question(air_id, 0), 1, 400),
      (question(99, 85), 1, 404),
      (asked, 0, 409),
      (asked, 2, 409),
    ] {
      expect replan(admin(), "/processions/1", bad, from_revision: revision).status() == status
    }

    for malformed in [
      `{"revision":1,"name":"Bride","arrangement_id":1,"seconds":85,"pasage":[]}`,
      `{"revision":null,"name":"Bride","arrangement_id":1,"seconds":85,"passage":[]}`,
    ] {
      expect admin().put("/processions/1", malformed).status() == 400
    }

    expect admin().get("/processions/1").body == planned.body
    expect plan(admin(), Question { ..asked, revision: 1 }).status() == 400
  })
}

// Each change adds a word to the name, so the name lists the changes that its copy has.
test "no change is lost, whoever saves from whichever copy, alone or at once" (seed: u32) {
  with_server(() => {
    var rng = random.new(seed)
    people = [add_account("pat", :planner), add_account("ann", :arranger), admin()]
    _ = plan(people[0], question(add_arrangement("Air in D", air()), 85))
    var copies: List<Question> = [read_copy(people[0])], name = "Bride"
    for step in 0..8 {
      held =
        List.filled_by(1 + rng.below(3), _ => copy copies[max(copies.size - 1 - rng.below(3), 0)])
      bodies = List.filled_by(held.size, i => {
        json.encode(Question {
          ..held[i],
          name: "{held[i].name} {step}{i}",
          seconds: 1 + rng.below(160),
        })
      })

      statuses =
        tasks.map_index(held.size, i => people[i].put("/processions/1", bodies[i]).status())
      was_current = held.any(each => each.name == name)
      for i, status in statuses {
        if status == 200 { name.add(" {step}{i}") } else { expect status == 409 }
      }

      now = read_copy(people[0])
      expect now.name == name and statuses.has(200) == was_current
      copies.push(now)
    }
  })
}
