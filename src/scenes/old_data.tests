// This build starts on a database that an older one wrote.
import sql
import server/db { Schema }
import ../database { Migrations }
import ../main { with_server_on }
import ./api { admin, last_line, question, replan, spare_json, with_token }

with main

// An older database, named for the first migration that it hasn't had.
table Before                      | migrations_run: Size {
  first_admin_has_no_stored_token | 5
  names_are_one_line              | 6
  add_tempo_ranges                | 7
  add_own_revision                | 10
}

// The Air is one section of 16 s, and is the route of a procession that allows just that time.
const old_rows: List<Sql> = [
  "insert into arrangement (title) values ('Air')",
  """
    insert into section (arrangement_id, position, letter, bars, beats_per_bar, tempo, max_plays,
      followed_by, is_ending)
    values (1, 0, 'A', 4, 4, 60, 1, array[]::text[], true)
    """,
  """
    insert into procession (planner_id, name, arrangement_id, seconds, seconds_under, seconds_over,
      passage, revision, route, is_complete)
    values (1, 'Bride', 1, 16, 0, 0, array[]::text[], 1, array['A'], true)
    """,
]

// The database has `old_rows`, with these changes, when the server starts and migrates it.
fn with_old_data(before: Before, changes: [Sql] = [], scene: fn()) {
  with_server_on(Migrations.steps[..before.migrations_run], old_rows + changes, scene)
}

// ## Accounts

test "a second token that the first admin once had no longer works, and other tokens do" {
  changes: List<Sql> = [
    "update account set token_hash = sha256('second') where id = 1",
    "insert into account (name, role, token_hash) values ('bo', 'admin', sha256('bo'))",
  ]
  with_old_data(:first_admin_has_no_stored_token, changes, () => {
    expect with_token("second", "second").get("/accounts").status() == 401
    expect with_token("bo", "bo").get("/accounts").status() == 200
  })
}

// ## Names and titles

test "a name that was saved with line breaks is still read, with spaces in their place" {
  changes: List<Sql> = [
    "update procession set name = U&'É\\2028a\\2029b\\0085c\\007fd\\009fé'",
    "update procession set seconds = 5, route = null",
  ]
  with_old_data(:names_are_one_line, changes, () => {
    expect admin().get("/processions/1/sheet").body
      == "É a b c d é\nNo route fits the time allowed.\nThere may be nearer lengths.\n"
  })
}

test "a title that was saved with line breaks doesn't split the sheet's last line" {
  changes: List<Sql> = ["update arrangement set title = U&'É\\2028a\\2029b\\0085c\\007fd\\009fé'"]
  with_old_data(:names_are_one_line, changes, () => {
    expect last_line(admin().get("/processions/1/sheet").body)
      == "Plan 1, for revision 1 of É a b c d é"
  })
}

// ## Routes

test "a route that was saved before there were paces has pace 100" {
  with_old_data(:add_tempo_ranges, () => {
    saved = admin().get("/processions/1")
    expect saved.int_at("route.pace") == 100 and saved.json_at("is_closest") == "true"
    expect saved.json_at("route.tempos") == `[{"letter":"A","tempo":60}]`
    expect not admin().get("/arrangements/1").contains("est_tempo")
  })
}

test "a route that was saved before there were spare repeats has one" {
  changes: List<Sql> = ["update section set max_plays = 2, followed_by = array['A']"]
  with_old_data(:add_tempo_ranges, changes, () => {
    expect admin().get("/processions/1").json_at("route.spare_repeat")
      == spare_json("A", 1, 4, 16_000)
  })
}

test "a procession that was saved before it had a revision has 1, whatever its arrangement's is" {
  // A procession's `revision` column is that of its arrangement.
  changes: List<Sql> = ["update arrangement set revision = 3", "update procession set revision = 3"]
  with_old_data(:add_own_revision, changes, () => {
    saved = admin().get("/processions/1")
    expect saved.int_at("revision") == 1 and saved.json_at("is_closest") == "true"
    replanned = replan(admin(), "/processions/1", question(1, 16), from_revision: 1)
    expect replanned.int_at("revision") == 2
  })
}

// ## When nothing fits

const too_short_for_a_route: Sql =
  "update procession set seconds = 5, seconds_under = 5, seconds_over = 5, route = null"

test "a no_route that was saved before there were nearest lengths has none until it's planned again" {
  with_old_data(:add_tempo_ranges, [too_short_for_a_route], () => {
    expect admin().get("/processions/1").body.ends_with(`allowed.","nearest_are_exact":false}`)
    expect replan(admin(), "/processions/1", question(1, 5)).status() == 200
    replanned = admin().get("/processions/1")
    expect replanned.body.ends_with(`"nearest_longer_milliseconds":16000,"nearest_are_exact":true}`)
  })
}

test "an undecided that was saved with no lengths has none until it's planned again" {
  changes: List<Sql> = [too_short_for_a_route, "update procession set is_complete = false"]
  with_old_data(:add_own_revision, changes, () => {
    saved = admin().get("/processions/1")
    expect saved.text_at("outcome") == "undecided"
    expect saved.body.ends_with(`margins.","nearest_are_exact":false}`)
    expect admin().get("/processions/1/sheet").body
      == "Bride\n{saved.text_at("message")}\nThere may be nearer lengths.\n"
    expect replan(admin(), "/processions/1", question(1, 5)).int_at("nearest_longer_milliseconds")
      == 16_000
  })
}
