// How the scenes call the server, and read its replies. A helper that only one file needs is at the
// top of that file.
import json
import server/scenarios { Reply, TestClient, as_user }
import ../access { Role }
import ../main { admin_token }
import ../score { Score, Section }

// ## Accounts

pub fn with_token(name: Str, token: Str) -> TestClient {
  as_user(name).with_header("authorization", "Bearer {token}")
}

pub fn admin() -> TestClient { with_token("admin", admin_token) }

pub fn add_account(name: Str, role: Role) -> TestClient {
  body = json.object().text("name", name).text("role", role.name).finish()
  with_token(name, admin().post("/accounts", body).text_at("token"))
}

// ## Arrangements

pub fn arrangement_json(title: Str, sections: [Section]) -> Text {
  json.object().text("title", title).put("sections", sections).finish()
}

// Returns its id.
pub fn add_arrangement(title: Str, music: Score, by: TestClient = admin()) -> Int {
  by.post("/arrangements", arrangement_json(title, music.sections)).int_at("id")
}

pub fn revise(
  arranger: TestClient,
  id: Int,
  revision: Int,
  sections: [Section],
  title: Str = "Revised",
) -> Reply {
  body = json.object().text("title", title).int("revision", revision).put("sections", sections)
  arranger.put("/arrangements/{id}", body.finish())
}

// ## Processions

// What a client sends, and can read back from a reply. A field that's none is left out.
pub data Question is json.Json {
  revision: Int? = none,
  name: Text,
  arrangement_id: Int,
  seconds: Int,
  seconds_under: Int? = none,
  seconds_over: Int? = none,
  passage: List<Text>,
}

pub fn question(
  arrangement_id: Int,
  seconds: Int,
  passage: Str = "",
  name: Str = "Bride",
) -> Question {
  Question { name, arrangement_id, seconds, passage: passage.words().map(word => Text(word)) }
}

pub fn Question.with_margins(self, under: Int, over: Int) -> Question {
  Question { ..self, seconds_under: under, seconds_over: over }
}

pub fn plan(client: TestClient, asked: Question) -> Reply {
  client.post("/processions", json.encode(asked))
}

// A PUT. Unless it's given a revision, it reads the procession for its present one.
pub fn replan(client: TestClient, path: Str, asked: Question, from_revision: Int? = none) -> Reply {
  revision = from_revision else client.get(path).int_at("revision")
  client.put(path, json.encode(Question { ..asked, revision }))
}

// ## Replies

pub fn path_of(procession: Reply) -> Text { "/processions/{procession.int_at("id")}" }

pub fn order_at(reply: Reply, path: Str) -> List<Text> {
  json.decode<List<Text>>(reply.json_at("{path}.order"))
}

pub fn spare_json(letter: Str, first_bar: Int, bars: Int, milliseconds: Int) -> Text {
  json.object()
    .text("letter", letter)
    .int("first_bar", first_bar)
    .int("bars", bars)
    .int("milliseconds", milliseconds)
    .finish()
}

pub fn last_line(sheet: Str) -> Text { sheet.lines().last() else panic("a sheet has a name") }

data Listed is json.Json { id: Int, music_changed: Bool }

pub fn music_changed(client: TestClient) -> List<Bool> {
  json.decode<List<Listed>>(client.get("/processions").json_at("items"))
    .map(each => each.music_changed)
}
