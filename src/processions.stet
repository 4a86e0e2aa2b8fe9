// Planners ask for a route that fits a procession, and players read it.
import error
import format
import json { Json }
import sql { Row }
import server/db { Page, Tx }
import server/http { Created, SignedIn }
import server/owned
import server/row
import server/row_ids { Id }
import server/verbs { Verbs }
import ./access { Arrangements, Planner, Processions }
import ./arrangements { Arrangement, Title }
import ./cue_sheet { CueSheet }
import ./planning { Answer }
import ./positions { Piece }
import ./printout
import ./refusals
import ./rules { Margin, Seconds, TimeAllowed }
import ./score { Letter, Letters, Score }

// A search can take seconds, so none runs inside a transaction.
pub fn add_routes(edit router: http.Router<Text>) {
  router.read("GET /processions", list)
  router.change_after("POST /processions", find_route, add)
  router.change_after("PUT /processions/:id", find_route_again, update)
  router.change("DELETE /processions/:id", remove)
  router.with(http.Options { slow: :finish }, group => {
    group.read("GET /processions/:id", show)
    group.read("GET /processions/:id/sheet", print_sheet)
  })
}

data Question is Json {
  name: Title,
  arrangement_id: Id<Arrangements>,
  seconds: Seconds,
  seconds_under: Margin = 5,
  seconds_over: Margin = 5,
  passage: Letters = [],
}

fn Question.time(self) -> TimeAllowed {
  claim result.seconds == @seconds
    and result.seconds_under == @seconds_under
    and result.seconds_over == @seconds_over

  TimeAllowed { seconds: @seconds, seconds_under: @seconds_under, seconds_over: @seconds_over }
}

// `revision` is that of the arrangement that was searched.
data Saved is Row { question: Question, revision: Int, plan: planning.Plan }

// ## Replies

table Outcome | message: Literal {
  route       | "This route fits the time allowed."
  no_route    | "No route fits the time allowed."
  undecided   | "There were too many routes to try, and none that was tried fits. Allow wider margins."
  outdated    | "The arrangement has changed, so this procession has to be planned again."
}

data Procession is Json {
  id: Id<Processions>,
  question: format.Flat<Question>,
  outcome: Outcome,
  message: Literal,
  is_closest: Bool? = none,
  route: CueSheet? = none,
  nearest_shorter_milliseconds: Int? = none,
  nearest_longer_milliseconds: Int? = none,
  nearest_are_exact: Bool? = none,
}

Procession is row_ids.Searchable {
  skip question
  skip route
}

fn reply(id: Id<Processions>, question: Question, answer: Answer) -> Procession {
  claim tells(result, id, question, answer)

  outcome: Outcome = match answer {
    :route(_, _) => :route
    :no_route(_) => :no_route
    :undecided => :undecided
    :outdated => :outdated
  }

  bare = Procession { id, question: format.Flat(question), outcome, message: outcome.message }
  match answer {
    :route(sheet, is_closest) => Procession { ..bare, is_closest, route: sheet }
    :no_route(lengths) => Procession {
      ..bare,
      nearest_shorter_milliseconds: lengths.shorter,
      nearest_longer_milliseconds: lengths.longer,
      nearest_are_exact: lengths.are_exact,
    }
    :undecided | :outdated => bare
  }
}

// The reply says what the answer does, and shows no route or lengths that the answer doesn't have.
spec fn tells(
  procession: Procession,
  id: Id<Processions>,
  question: Question,
  answer: Answer,
) -> Bool {
  procession.id == id
    and procession.question.value == question
    and procession.message == procession.outcome.message
    and (procession.outcome is :route) == (procession.route is not none)
    and (procession.outcome is :no_route) == (answer is :no_route(_))
    and (procession.outcome is :no_route
      or (procession.nearest_shorter_milliseconds is none
        and procession.nearest_longer_milliseconds is none
        and procession.nearest_are_exact is none))
    and match answer {
      :route(sheet, is_closest) => procession.route == sheet and procession.is_closest == is_closest
      :no_route(lengths) => procession.nearest_shorter_milliseconds == lengths.shorter
        and procession.nearest_longer_milliseconds == lengths.longer
        and procession.nearest_are_exact == lengths.are_exact
      :undecided => procession.outcome is :undecided
      :outdated => procession.outcome is :outdated
    }
}

// ## Planning

data Planned { saved: Saved, answer: Answer }

// A revision that comes between this and the save does no harm, since each read looks for one.
fn find_route(
  _: Planner,
  take _key: http.CallKey,
  request: http.Request,
  question: Question,
) -> Planned {
  claim before plan_for(asked, arrangement) {
    asked == question and any arrangements.load(_, id) returned loaded {
      id == question.arrangement_id and loaded == arrangement
    }
  }

  arrangement = db.snapshot(tx => arrangements.load(edit tx, question.arrangement_id))
  request.compute(() => plan_for(question, arrangement))
}

fn plan_for(question: Question, arrangement: Arrangement) -> Planned {
  // All that the planner is told is true of the arrangement.
  claim if succeeds {
    planning.is_true(arrangement.score(), question.passage, question.time(), result.answer)
  }

  // What's to be saved gives that same answer, until the arrangement is revised.
  claim if succeeds {
    result.saved.question == question
      and result.saved.revision == arrangement.revision
      and result.answer == planning.answer(
        arrangement.score(),
        question.passage,
        question.time(),
        result.saved.plan,
        is_revised: false,
      )
  }

  piece = Piece(arrangement.score(), question.passage) catch e { fail refusals.of_score(e) }
  plan = planning.plan(piece, question.time())
  answer = planning.answer(piece.score, question.passage, question.time(), plan, is_revised: false)
  Planned { saved: Saved { question, revision: arrangement.revision, plan }, answer }
}

fn add(planner: Planner, edit tx: Tx, planned: Planned) -> Created<Procession> {
  Saved { question, revision, plan } = planned.saved
  id = row.required(tx.execute_one<Id<Processions>>("""
    insert into {access.processions_to_edit(planner)} (planner_id, name, arrangement_id, seconds,
      seconds_under, seconds_over, passage, revision, route, is_complete, pace,
      nearest_shorter_milliseconds, nearest_longer_milliseconds, nearest_are_exact)
    values ({access.account_id(planner.caller)}, {question.name}, {question.arrangement_id},
      {question.seconds}, {question.seconds_under}, {question.seconds_over},
      {question.passage}::text[], {revision}, nullif({plan.route else []}::text[], array[]::text[]),
      {plan.is_complete}, {plan.pace}, {plan.nearest.shorter},
      {plan.nearest.longer}, {plan.nearest.are_exact})
    returning id
    """))
  Created(reply(id, question, planned.answer))
}

data Replanned { id: Id<Processions>, planned: Planned }

fn find_route_again(
  planner: Planner,
  take key: http.CallKey,
  request: http.Request,
  id: Id<Processions>,
  question: Question,
) -> Replanned {
  Replanned { id, planned: find_route(planner, key, request, question) }
}

fn update(planner: Planner, edit tx: Tx, replanned: Replanned) -> Procession {
  Saved { question, revision, plan } = replanned.planned.saved
  tx.must_change("""
    update {access.processions_to_edit(planner)}
    set name = {question.name}, arrangement_id = {question.arrangement_id},
      seconds = {question.seconds}, seconds_under = {question.seconds_under},
      seconds_over = {question.seconds_over}, passage = {question.passage}::text[],
      revision = {revision}, route = nullif({plan.route else []}::text[], array[]::text[]),
      is_complete = {plan.is_complete}, pace = {plan.pace},
      nearest_shorter_milliseconds = {plan.nearest.shorter},
      nearest_longer_milliseconds = {plan.nearest.longer},
      nearest_are_exact = {plan.nearest.are_exact}
    where id = {replanned.id}
    """)
  reply(replanned.id, question, replanned.planned.answer)
}

fn remove(planner: Planner, edit tx: Tx, id: Id<Processions>) {
  tx.must_change("delete from {access.processions_to_edit(planner)} where id = {id}")
}

// ## Reading

data Heading is Json, Row { id: Id<Processions>, name: Text, arrangement_id: Int, seconds: Int }

fn list(user: SignedIn<Text>, paging: owned.Wanted<100>) -> Page<Heading> {
  db.page<Heading>(access.visible_processions(user), "id", paging.page())
}

fn load(user: SignedIn<Text>, edit tx: Tx, id: Id<Processions>) -> Saved {
  error.found(tx.one<Saved>("select * from {access.visible_processions(user)} where id = {id}"))
}

fn show(user: SignedIn<Text>, request: http.Request, id: Id<Processions>) -> Procession {
  // A plan is judged by its own arrangement, as that was read for this request.
  claim before reply_now(shown_id, saved, arrangement) {
    shown_id == id
      and (any load(_, _, loaded_id) returned loaded { loaded_id == id and loaded == saved })
      and any arrangements.load(_, loaded_id) returned loaded {
        loaded_id == saved.question.arrangement_id and loaded == arrangement
      }
  }

  (saved, arrangement) = db.snapshot(tx => {
    found = load(user, edit tx, id)
    arrangement = arrangements.load(edit tx, found.question.arrangement_id)
    (found, arrangement)
  })

  request.compute(() => reply_now(id, saved, arrangement))
}

fn reply_now(id: Id<Processions>, saved: Saved, arrangement: Arrangement) -> Procession {
  spec music = arrangement.score()
  spec passage = saved.question.passage
  spec time = saved.question.time()

  // Whatever was saved, a route that's shown keeps the rules of the music as it is now.
  claim if result.route is some(sheet) { planning.keeps_the_rules(music, passage, time, sheet) }

  claim tells(
    result,
    id,
    saved.question,
    planning.answer(music, passage, time, saved.plan, saved.revision != arrangement.revision),
  )

  question = saved.question
  is_revised = saved.revision != arrangement.revision
  answer =
    planning.answer(arrangement.score(), question.passage, question.time(), saved.plan, is_revised)
  reply(id, question, answer)
}

fn print_sheet(user: SignedIn<Text>, request: http.Request, id: Id<Processions>) -> http.Response {
  procession = show(user, request, id)
  var body = if procession.route is some(sheet) {
    printout.of(sheet)
  } else {
    "{procession.message}\n"
  }

  if procession.nearest_are_exact is some(are_exact) {
    body.add(
      printout.of_nearest(
        procession.nearest_shorter_milliseconds, procession.nearest_longer_milliseconds, are_exact,
      )
    )
  }

  http.text(200, "{procession.question.value.name}\n{body}")
}
