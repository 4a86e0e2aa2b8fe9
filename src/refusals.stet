// Error replies, which may name the rehearsal letters that were wrong.
import error
import json
import server/http
import ./score { ScoreError }

pub fn of_score(problem: ScoreError) -> error.Error {
  match problem {
    :section_count =>
      error.bad_request("An arrangement has 1 to 64 sections.", code: "section_count")
    :duplicate_letter(letter) => error.with_sentence(
      error.bad_request(code: "duplicate_letter"),
      `Two sections have the letter {letter}.`,
      [("letter", letter)],
    )
    :tempo_outside_range(letter) => error.with_sentence(
      error.bad_request(code: "tempo_outside_range"),
      `The tempo of {letter} is outside its range.`,
      [("letter", letter)],
    )
    :unknown_letter(letter) => error.with_sentence(
      error.bad_request(code: "unknown_letter"),
      `No section has the letter {letter}.`,
      [("letter", letter)],
    )
    :unapproved_join(from, to) => error.with_sentence(
      error.bad_request(code: "unapproved_join"),
      `The arranger hasn't approved going from {from} to {to}.`,
      [("from", from), ("to", to)],
    )
  }
}

// The library's own errors are logged, so the caller's letters travel apart from them, as values.
pub fn respond(request: http.Request, e: error.Error) -> http.Response {
  (sentence, values) = e.sentence() else return http.json_errors(request, e)
  var message = copy sentence
  for (name, value) in values { message = message.replace("\{{name}}", value) }
  http.json(e.status, json.object().text("error", message).text("code", e.client_code()).finish())
}
