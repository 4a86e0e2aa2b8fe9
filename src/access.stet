// Who is calling, and which rows they may reach. A statement takes each table from one of these
// functions, so a handler can't forget the rule.

import error
import json { Json }
import keys
import sql { Row }
import server/auth
import server/http { SignedIn, Staff }
import server/row_ids
import server/tables
import server/verbs { HasRole }

// ## Callers

// In order of rank, since the library knows a role by its number.
pub type Role = player | planner | arranger | admin
pub Role is Json
pub Role is Row

// This also admits the roles above it.
pub type Planner = HasRole<Text, 1>

expect Int(Role.planner) == 1

// Someone who may change the music. No function gives out rows of it to write without one.
pub type Arranger { caller: SignedIn<Text> }
  claim @caller.role == Int(Role.arranger) or @caller.role == Int(Role.admin)

pub Arranger is verbs.Caller<Text> {
  checks = ["arranger"]
  role = Int(Role.arranger)

  fn admit(take by: SignedIn<Text>, _given: (), edit _tx: verbs.NoDatabase) -> Arranger {
    if role_of(by) is not (:arranger | :admin) { fail error.forbidden() }
    Arranger { caller: by }
  }
}

fn role_of(user: SignedIn<Text>) -> Role {
  Role.all.get(user.role) else panic("sign_in gives each caller their role's number")
}

// The first migration adds this account.
pub const first_admin_id = 1

data TokenOwner is Row { id: Int, role: Role }

// The admin's token is a setting. Every other is stored, as its hash.
pub fn sign_in(request: http.SignInRequest, admin_token: keys.Key) -> auth.SignIn<Text> {
  proof = auth.verify_key("ADMIN_TOKEN", request.bearer(), admin_token) catch e {
    return auth.key_unavailable(e)
  }

  if proof is not none {
    return auth.by_proof_lookup(proof, _ => :found("{first_admin_id}", Int(Role.admin)))
  }

  auth.by_hash(request.bearer(), hash => {
    owner = Accounts.whole().find_by_token<TokenOwner>("token_hash", hash) else return :unknown
    :found("{owner.id}", Int(owner.role))
  })
}

pub fn account_id(user: SignedIn<Text>) -> Int {
  user.id.to_int() else panic("sign_in names each caller by their account's id")
}

// ## Tables

pub type Accounts {}

Accounts is tables.OfMember {
  name = "account"
  member_column = "id"
}

pub fn accounts(admin: Staff<Text>) -> sql.Writable<Accounts, sql.Everyone> {
  Accounts.whole().for_staff(admin)
}

// The quartet's music. Everyone with an account may read it.
pub type Arrangements {}
Arrangements is tables.Shared { name = "arrangement" }

pub Arrangements is row_ids.Table {
  Key = Int
  fn column() -> row_ids.Column { Arrangements.whole().ids_in("id") }
}

pub type Sections {}
Sections is tables.Shared { name = "section" }

pub fn arrangements() -> sql.Rows<Arrangements> { Arrangements.rows().read_only() }
pub fn sections() -> sql.Rows<Sections> { Sections.rows().read_only() }

pub fn arrangements_to_edit(_: Arranger) -> sql.Writable<Arrangements, sql.Everyone> {
  Arrangements.rows()
}

pub fn sections_to_edit(_: Arranger) -> sql.Writable<Sections, sql.Everyone> { Sections.rows() }

pub type Processions {}

Processions is tables.Shared {
  name = "procession"
  fixed = ["planner_id"]
}

pub Processions is row_ids.Table {
  Key = Int
  fn column() -> row_ids.Column { Processions.whole().ids_in("id") }
}

// The quartet sees every procession. A planner is from outside it, and sees only their own.
fn processions_of(user: SignedIn<Text>) -> sql.Writable<Processions, sql.Everyone> {
  claim if succeeds and user.role == Int(Role.planner) {
    any sql.Writable<Processions, sql.Everyone>.restrict_to(_, condition, _) returned rows {
      identical(rows, result) and identical(condition, added_by(account_id(user)))
    }
  }

  match role_of(user) {
    :player | :arranger | :admin => Processions.rows()
    :planner => Processions.rows().restrict_to(added_by(account_id(user)))
  }
}

fn added_by(planner_id: Int) -> sql.Where<Processions> { "planner_id = {planner_id}" }

pub fn visible_processions(user: SignedIn<Text>) -> sql.Rows<Processions> {
  processions_of(user).read_only()
}

pub fn processions_to_edit(planner: Planner) -> sql.Writable<Processions, sql.Everyone> {
  processions_of(planner.caller)
}
