// Planners ask for a route that fits a procession, and players read it.
import error
import format
import json { Json }
import sql { Row }
import server/db { Page, Tx }
import server/http { Created, SignedIn }
import server/owned
import server/row
import server/row_ids { Id }
import server/verbs { Verbs }
import ./access { Arrangements, Planner, Processions }
import ./arrangements { Arrangement, Title }
import ./cue_sheet { CueSheet }
import ./planning { Answer, Outcome }
import ./positions { Piece }
import ./printout { Edition }
import ./refusals
import ./rules { Margin, Seconds, TimeAllowed }
import ./score { Letter, Letters, Score }

// A search can take seconds, so none runs inside a transaction.
pub fn add_routes(edit router: http.Router<Text>) {
  router.read("GET /processions", list)
  router.change_after("POST /processions", find_route, add)
  router.change_after("PUT /processions/:id", find_route_again, update)
  router.change("DELETE /processions/:id", remove)
  router.with(http.Options { slow: :finish }, group => {
    group.read("GET /processions/:id", show)
    group.read("GET /processions/:id/sheet", print_sheet)
  })
}

data Question is Json {
  name: Title,
  arrangement_id: Id<Arrangements>,
  seconds: Seconds,
  seconds_under: Margin = 5,
  seconds_over: Margin = 5,
  passage: Letters = [],
}

fn Question.time(self) -> TimeAllowed {
  claim result.seconds == @seconds
    and result.seconds_under == @seconds_under
    and result.seconds_over == @seconds_over

  TimeAllowed { seconds: @seconds, seconds_under: @seconds_under, seconds_over: @seconds_over }
}

// ## What's saved

// A procession's row has two revisions. `procession_revision` is its own, which each PUT raises.
// `arrangement_revision` is the one that its arrangement had when the plan was searched for.
data ProcessionRow { id: Id<Processions>, procession_revision: Int, search: SavedSearch }
data SavedSearch { question: Question, arrangement_revision: Int, plan: planning.Plan }

// The arrangement's was saved first, so it has the column that's just called `revision`.
ProcessionRow is Row { procession_revision as "own_revision" }
SavedSearch is Row { arrangement_revision as "revision" }

// ## Replies

data Procession is Json {
  id: Id<Processions>,
  revision: Int,
  question: format.Flat<Question>,
  outcome: Outcome,
  message: Literal,
  is_closest: Bool? = none,
  route: CueSheet? = none,
  nearest_shorter_milliseconds: Int? = none,
  nearest_longer_milliseconds: Int? = none,
  nearest_are_exact: Bool? = none,
}

Procession is row_ids.Searchable {
  skip question
  skip route
}

fn reply(id: Id<Processions>, revision: Int, question: Question, answer: Answer) -> Procession {
  claim tells(result, id, revision, question, answer)

  outcome = answer.outcome()
  bare = Procession {
    id,
    revision,
    question: format.Flat(question),
    outcome,
    message: outcome.message,
  }

  match answer {
    :route(sheet, is_closest) => Procession { ..bare, is_closest, route: sheet }
    :no_route(lengths) | :undecided(lengths) => Procession {
      ..bare,
      nearest_shorter_milliseconds: lengths.shorter,
      nearest_longer_milliseconds: lengths.longer,
      nearest_are_exact: lengths.are_exact,
    }
    :outdated => bare
  }
}

// The reply says what the answer does, and shows no route or lengths that the answer doesn't have.
spec fn tells(
  procession: Procession,
  id: Id<Processions>,
  revision: Int,
  question: Question,
  answer: Answer,
) -> Bool {
  procession.id == id
    and procession.revision == revision
    and procession.question.value == question
    and procession.message == procession.outcome.message
    and (procession.outcome is :route) == (procession.route is not none)
    and (procession.outcome is :no_route) == (answer is :no_route(_))
    and (procession.outcome is :undecided) == (answer is :undecided(_))
    and (procession.outcome is :no_route | :undecided
      or (procession.nearest_shorter_milliseconds is none
        and procession.nearest_longer_milliseconds is none
        and procession.nearest_are_exact is none))
    and match answer {
      :route(sheet, is_closest) => procession.route == sheet and procession.is_closest == is_closest
      :no_route(lengths) | :undecided(lengths) => procession.nearest_shorter_milliseconds
          == lengths.shorter
        and procession.nearest_longer_milliseconds == lengths.longer
        and procession.nearest_are_exact == lengths.are_exact
      :outdated => procession.outcome is :outdated
    }
}

// ## Planning

// What a search hands to the transaction that follows it.
data FinishedSearch { to_save: SavedSearch, answer: Answer }

// The arrangement may be revised between this and the save. That does no harm, since each read
// compares its revision.
fn find_route(
  _: Planner,
  take _key: http.CallKey,
  request: http.Request,
  question: Question,
) -> FinishedSearch {
  claim before plan_for(asked, arrangement) {
    asked == question and any arrangements.load(_, id) returned loaded {
      id == question.arrangement_id and loaded == arrangement
    }
  }

  arrangement = db.snapshot(tx => arrangements.load(edit tx, question.arrangement_id))
  request.compute(() => plan_for(question, arrangement))
}

fn plan_for(question: Question, arrangement: Arrangement) -> FinishedSearch {
  // All that the planner is told is true of the arrangement.
  claim if succeeds {
    planning.is_true(arrangement.score(), question.passage, question.time(), result.answer)
  }

  // What's to be saved gives that same answer, until the arrangement is revised.
  claim if succeeds {
    result.to_save.question == question
      and result.to_save.arrangement_revision == arrangement.revision
      and result.answer == planning.answer(
        arrangement.score(),
        question.passage,
        question.time(),
        result.to_save.plan,
        is_revised: false,
      )
  }

  piece = Piece(arrangement.score(), question.passage) catch e { fail refusals.of_score(e) }
  plan = planning.plan(piece, question.time())
  answer = planning.answer(piece.score, question.passage, question.time(), plan, is_revised: false)
  FinishedSearch {
    to_save: SavedSearch { question, arrangement_revision: arrangement.revision, plan },
    answer,
  }
}

// The columns are written out because `tx.insert` can't return the id, and asking for that apart
// is slower. So a field that's added to a SavedSearch has to be added here too.
fn add(planner: Planner, edit tx: Tx, search: FinishedSearch) -> Created<Procession> {
  SavedSearch { question, arrangement_revision, plan } = search.to_save

  // A statement can't take an optional list. No route is empty, so an empty list stands for none,
  // and `nullif` saves that as null.
  route = plan.route else []
  id = row.required(tx.execute_one<Id<Processions>>("""
    insert into {access.processions_to_edit(planner)} (planner_id, name, arrangement_id, seconds,
      seconds_under, seconds_over, passage, revision, route, is_complete, pace,
      nearest_shorter_milliseconds, nearest_longer_milliseconds, nearest_are_exact)
    values ({access.account_id(planner.caller)}, {question.name}, {question.arrangement_id},
      {question.seconds}, {question.seconds_under}, {question.seconds_over},
      {question.passage}::text[], {arrangement_revision},
      nullif({route}::text[], array[]::text[]), {plan.is_complete}, {plan.pace},
      {plan.nearest.shorter}, {plan.nearest.longer}, {plan.nearest.are_exact})
    returning id
    """))
  Created(reply(id, revision: 1, question, search.answer))
}

// The revision is that of the copy that the planner began from. Without it, a colleague's older
// copy could drop the couple's passage.
data PutBody { procession_revision: Int, question: format.Flat<Question> }
PutBody is Json { procession_revision as "revision" }

// A PUT that has been searched for, and is yet to be saved.
data PendingPut { id: Id<Processions>, procession_revision: Int, search: FinishedSearch }

fn find_route_again(
  planner: Planner,
  take key: http.CallKey,
  request: http.Request,
  id: Id<Processions>,
  body: PutBody,
) -> PendingPut {
  search = find_route(planner, key, request, body.question.value)
  PendingPut { id, procession_revision: body.procession_revision, search }
}

// The procession's revision is compared here, since another PUT may be saved while this one is
// being searched.
fn update(planner: Planner, edit tx: Tx, put: PendingPut) -> Procession {
  current = load(planner.caller, edit tx, put.id)
  if current.procession_revision != put.procession_revision {
    fail error.conflict("The procession has changed since that revision.", code: "stale_revision")
  }

  changed = ProcessionRow {
    id: current.id,
    procession_revision: current.procession_revision + 1,
    search: put.search.to_save,
  }

  tx.save(access.processions_to_edit(planner), current, changed)
  reply(changed.id, changed.procession_revision, changed.search.question, put.search.answer)
}

fn remove(planner: Planner, edit tx: Tx, id: Id<Processions>) {
  tx.must_change("delete from {access.processions_to_edit(planner)} where id = {id}")
}

// ## Reading

data Heading is Json, Row {
  id: Id<Processions>,
  name: Text,
  arrangement_id: Int,
  seconds: Int,
  music_changed: Bool,
}

fn list(user: SignedIn<Text>, paging: owned.Wanted<100>) -> Page<Heading> {
  // Both of these `revision` columns are the arrangement's: when it was searched, and now.
  headings: sql.Rows<Heading> = """
    select procession.id, name, arrangement_id, seconds,
      procession.revision <> arrangement.revision as music_changed
    from {access.visible_processions(user)}
    join {access.arrangements()} on arrangement.id = arrangement_id
    """
  db.page<Heading>(headings, "id", paging.page())
}

fn load(user: SignedIn<Text>, edit tx: Tx, id: Id<Processions>) -> ProcessionRow {
  error.found(
    tx.one<ProcessionRow>("select * from {access.visible_processions(user)} where id = {id}")
  )
}

// A procession and its arrangement as they were read together, and the answer that they give now.
data Standing { saved: ProcessionRow, arrangement: Arrangement, answer: Answer }

fn show(user: SignedIn<Text>, request: http.Request, id: Id<Processions>) -> Procession {
  claim if succeeds {
    any look_up(_, _, found_id) returned found {
      found_id == id
        and tells(
          result, id, found.saved.procession_revision, found.saved.search.question, found.answer,
        )
    }
  }

  Standing { saved, answer, .. } = look_up(user, request, id)
  reply(id, saved.procession_revision, saved.search.question, answer)
}

fn print_sheet(user: SignedIn<Text>, request: http.Request, id: Id<Processions>) -> http.Response {
  Standing { saved, arrangement, answer } = look_up(user, request, id)
  edition = Edition {
    procession_revision: saved.procession_revision,
    arrangement_revision: arrangement.revision,
    title: arrangement.title_on_one_line(),
  }

  question = saved.search.question
  http.text(200, printout.of(question.name, question.time(), answer, edition))
}

fn look_up(user: SignedIn<Text>, request: http.Request, id: Id<Processions>) -> Standing {
  // A plan is judged by its own arrangement, as that was read for this request.
  claim before answer_now(saved, arrangement) {
    (any load(_, _, loaded_id) returned loaded { loaded_id == id and loaded == saved })
      and any arrangements.load(_, loaded_id) returned loaded {
        loaded_id == saved.search.question.arrangement_id and loaded == arrangement
      }
  }

  claim if succeeds {
    any answer_now(saved, arrangement) returned answer {
      result.saved == saved and result.arrangement == arrangement and result.answer == answer
    }
  }

  (saved, arrangement) = db.snapshot(tx => {
    found = load(user, edit tx, id)
    arrangement = arrangements.load(edit tx, found.search.question.arrangement_id)
    (found, arrangement)
  })

  answer = request.compute(() => answer_now(saved, arrangement))
  Standing { saved, arrangement, answer }
}

fn answer_now(saved: ProcessionRow, arrangement: Arrangement) -> Answer {
  spec music = arrangement.score()
  spec passage = saved.search.question.passage
  spec time = saved.search.question.time()
  spec was_revised = saved.search.arrangement_revision != arrangement.revision

  // Whatever was saved, a route that's shown keeps the rules of the music as it is now.
  claim if result is :route(sheet, _) { planning.keeps_the_rules(music, passage, time, sheet) }

  claim result == planning.answer(music, passage, time, saved.search.plan, was_revised)

  SavedSearch { question, arrangement_revision, plan } = saved.search
  is_revised = arrangement_revision != arrangement.revision
  planning.answer(arrangement.score(), question.passage, question.time(), plan, is_revised)
}
