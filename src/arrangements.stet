// Arrangers enter their music, and everyone may read it.
import error
import json { Json }
import sql { Row }
import server/db { Page, Tx }
import server/http { Created, SignedIn }
import server/owned
import server/row
import server/row_ids { Id }
import server/verbs { Verbs }
import ./access { Arrangements, Arranger }
import ./refusals
import ./score { Score, Section }

pub fn add_routes(edit router: http.Router<Text>) {
  router.read("GET /arrangements", list)
  router.change("POST /arrangements", add)
  router.query("GET /arrangements/:id", show)
}

pub type Title = Text where 1 <= it.char_count() <= 200

data Heading is Json, Row { id: Id<Arrangements>, title: Text, revision: Int }

pub data Arrangement is Json {
  id: Id<Arrangements>,
  title: Text,
  revision: Int,
  sections: List<Section>,
}

Arrangement is row_ids.Searchable { skip sections }

fn list(_: SignedIn<Text>, paging: owned.Wanted<100>) -> Page<Heading> {
  db.page<Heading>(access.arrangements(), "id", paging.page())
}

fn show(_: SignedIn<Text>, edit tx: Tx, id: Id<Arrangements>) -> Arrangement { load(edit tx, id) }

pub fn load(edit tx: Tx, id: Id<Arrangements>) -> Arrangement {
  heading = error.found(tx.find<Heading>(access.arrangements(), id))
  sections = tx.all<Section>(
    "select * from {access.sections()} where arrangement_id = {id} order by position"
  )
  Arrangement { id, title: heading.title, revision: heading.revision, sections }
}

data NewArrangement is Json { title: Title, sections: List<Section> }

fn add(arranger: Arranger, edit tx: Tx, new: NewArrangement) -> Created<Arrangement> {
  music = Score(new.sections) catch e { fail refusals.of_score(e) }
  id = row.required(
    tx.execute_one<Id<Arrangements>>(
      "insert into {access.arrangements_to_edit(arranger)} (title) values ({new.title}) returning id"
    )
  )
  insert_sections(arranger, edit tx, id, music)
  Created(load(edit tx, id))
}

data SectionRow is Row { arrangement_id: Id<Arrangements>, position: Int, section: Section }

// This takes a Score, so that only sections that make sense together are saved.
fn insert_sections(
  arranger: Arranger,
  edit tx: Tx,
  arrangement_id: Id<Arrangements>,
  music: Score,
) {
  rows = List.filled_by(music.sections.size, position => {
    SectionRow { arrangement_id, position, section: music.sections[position] }
  })

  _ = tx.insert_all(access.sections_to_edit(arranger), rows)
}
