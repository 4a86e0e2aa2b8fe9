// Arrangers enter their music, and everyone may read it.
import error
import json { Json }
import sql { Row }
import server/db { Page, Tx }
import server/http { Created, SignedIn }
import server/owned
import server/row
import server/row_ids { Id }
import server/verbs { Verbs }
import ./access { Arrangements, Arranger }
import ./refusals
import ./score { Score, Section }

pub fn add_routes(edit router: http.Router<Text>) {
  router.read("GET /arrangements", list)
  router.change("POST /arrangements", add)
  router.query("GET /arrangements/:id", show)
  router.change("PUT /arrangements/:id", revise)
  router.change("DELETE /arrangements/:id", remove)
}

// It's one line, so that a procession's name can't pass for directions on its sheet.
pub type Title = Text
  where 1 <= it.char_count() <= 200 and not it.chars.any(is_break_or_control),
    "must be one line of 1 to 200 characters"

fn is_break_or_control(c: Char) -> Bool {
  c is '\u{0}'..='\u{1f}' | '\u{7f}'..='\u{9f}' | '\u{2028}' | '\u{2029}'
}

data Heading is Json, Row { id: Id<Arrangements>, title: Text, revision: Int }

pub data Arrangement is Json {
  id: Id<Arrangements>,
  title: Text,
  revision: Int,
  sections: List<Section>,
}

Arrangement is row_ids.Searchable { skip sections }

pub fn Arrangement.score(self) -> Score {
  claim result.sections == @sections

  Score(@sections) catch _ { panic("only a Score's sections are saved") }
}

// An early build let a title have some line breaks and controls. Each becomes a space.
pub fn Arrangement.title_on_one_line(self) -> Text {
  var line = ""
  for c in @title.chars {
    line.push_char(if is_break_or_control(c) { ' ' } else { c })
  }

  line
}

fn list(_: SignedIn<Text>, paging: owned.Wanted<100>) -> Page<Heading> {
  db.page<Heading>(access.arrangements(), "id", paging.page())
}

fn show(_: SignedIn<Text>, edit tx: Tx, id: Id<Arrangements>) -> Arrangement { load(edit tx, id) }

pub fn load(edit tx: Tx, id: Id<Arrangements>) -> Arrangement {
  heading = error.found(tx.find<Heading>(access.arrangements(), id))
  sections = tx.all<Section>(
    "select * from {access.sections()} where arrangement_id = {id} order by position"
  )
  Arrangement { id, title: heading.title, revision: heading.revision, sections }
}

data NewArrangement is Json { title: Title, sections: List<Section> }

fn add(arranger: Arranger, edit tx: Tx, new: NewArrangement) -> Created<Arrangement> {
  music = Score(new.sections) catch e { fail refusals.of_score(e) }
  id = row.required(
    tx.execute_one<Id<Arrangements>>(
      "insert into {access.arrangements_to_edit(arranger)} (title) values ({new.title}) returning id"
    )
  )
  insert_sections(arranger, edit tx, id, music)
  Created(load(edit tx, id))
}

// `revision` is the one that the arranger began from. Without it, a colleague's older copy could
// bring back a join that has been withdrawn.
data Revised is Json { title: Title, revision: Int, sections: List<Section> }

fn revise(arranger: Arranger, edit tx: Tx, id: Id<Arrangements>, revised: Revised) -> Arrangement {
  music = Score(revised.sections) catch e { fail refusals.of_score(e) }
  arrangements = access.arrangements_to_edit(arranger)
  heading = error.found(tx.find_for_update<Heading>(arrangements, id))
  if heading.revision != revised.revision {
    fail error.conflict("The arrangement has changed since that revision.", code: "stale_revision")
  }

  tx.save(arrangements, heading, Heading {
    id,
    title: revised.title,
    revision: heading.revision + 1,
  })

  tx.execute("delete from {access.sections_to_edit(arranger)} where arrangement_id = {id}")
  insert_sections(arranger, edit tx, id, music)
  load(edit tx, id)
}

// A foreign key refuses this with 409 while a procession uses the arrangement.
fn remove(arranger: Arranger, edit tx: Tx, id: Id<Arrangements>) {
  tx.must_change("delete from {access.arrangements_to_edit(arranger)} where id = {id}")
}

data SectionRow is Row { arrangement_id: Id<Arrangements>, position: Int, section: Section }

// This takes a Score, so that only sections that make sense together are saved.
fn insert_sections(
  arranger: Arranger,
  edit tx: Tx,
  arrangement_id: Id<Arrangements>,
  music: Score,
) {
  rows = List.filled_by(music.sections.size, position => {
    SectionRow { arrangement_id, position, section: music.sections[position] }
  })

  _ = tx.insert_all(access.sections_to_edit(arranger), rows)
}
