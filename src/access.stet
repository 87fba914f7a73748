// Who is calling, and which rows they may reach. A statement takes each table from one of these
// functions, so a handler can't change the registrar's records unless a registrar is calling.

import json { Json }
import keys
import sql { Row }
import server/auth
import server/http { SignedIn, Staff }
import server/row_ids { Id }
import server/tables

// ## Callers

// Anyone who works on the dig: an assistant or a registrar.
pub type Worker = SignedIn<Text>
pub type Registrar = Staff<Text>

pub fn account_id(caller_id: Str) -> Int {
  caller_id.to_int() else panic("sign_in only gives out the ids of accounts")
}

// In order of rank, since the library knows a role by its number.
pub type Role = assistant | registrar
pub Role is Json
pub Role is Row

// The first migration adds this account, which is a registrar's.
pub const admin_id: Str = "1"

data TokenOwner is Row { id: Int, role: Role }

// The admin's token is a setting. Every other is stored, as its hash.
pub fn sign_in(request: http.SignInRequest, admin_token: keys.Key) -> auth.SignIn<Text> {
  proof = auth.verify_key("ADMIN_TOKEN", request.bearer(), admin_token) catch e {
    return auth.key_unavailable(e)
  }

  if proof is not none {
    return auth.by_proof_lookup(proof, _ => :found(copy admin_id, Int(Role.registrar)))
  }

  auth.by_hash(request.bearer(), hash => {
    owner = Accounts.whole().find_by_token<TokenOwner>("token_hash", hash) else return :unknown
    :found("{owner.id}", Int(owner.role))
  })
}

// ## Tables
// There's one dig, and all of its workers see all of its records.

pub type Accounts {}

Accounts is tables.OfMember {
  name = "account"
  member_column = "id"
}

pub fn accounts(registrar: Registrar) -> sql.Writable<Accounts, sql.Everyone> {
  Accounts.whole().for_staff(registrar)
}

pub type Layers {}
pub type LayerId = Id<Layers>
Layers is tables.Shared { name = "layer" }

pub Layers is row_ids.Table {
  Key = Int
  fn column() -> row_ids.Column { Layers.whole().ids_in("id") }
}

pub fn layers() -> sql.Rows<Layers> { Layers.rows().read_only() }

pub fn editable_layers(_: Registrar) -> sql.Writable<Layers, sql.Everyone> { Layers.rows() }

pub type Numberings {}
Numberings is tables.Shared { name = "numbering" }

pub fn numberings() -> sql.Rows<Numberings> { Numberings.rows().read_only() }

pub fn editable_numberings(_: Registrar) -> sql.Writable<Numberings, sql.Everyone> {
  Numberings.rows()
}

pub type Finds {}
pub type FindId = Id<Finds>

Finds is tables.Shared {
  name = "find"
  fixed = ["first_label"]
}

pub Finds is row_ids.Table {
  Key = Int
  fn column() -> row_ids.Column { Finds.whole().ids_in("id") }
}

pub fn finds() -> sql.Rows<Finds> { Finds.rows().read_only() }

pub fn editable_finds(_: Registrar) -> sql.Writable<Finds, sql.Everyone> { Finds.rows() }

// This asks for no role, so package.stet keeps it to two modules that have no handlers.
pub fn unguarded_finds() -> sql.Writable<Finds, sql.Everyone> { Finds.rows() }

// Goes after `id =`. Postgres plans a statement with a list in it afresh each time, and may plan it
// worse, so a lone find is named by itself.
pub fn any_find(ids: [FindId]) -> sql.Fragment<FindId> {
  if ids is [id] { "{id}" } else { "any({ids})" }
}

pub type Labels {}

Labels is tables.Shared {
  name = "label"
  fixed = ["find_id", "text", "is_issued", "is_stray"]
}

pub fn labels() -> sql.Writable<Labels, sql.Everyone> { Labels.rows() }

pub type BoxChecks {}
pub type BoxCheckId = Id<BoxChecks>
BoxChecks is tables.Shared { name = "box_check" }

pub BoxChecks is row_ids.Table {
  Key = Int
  fn column() -> row_ids.Column { BoxChecks.whole().ids_in("id") }
}

pub fn box_checks() -> sql.Writable<BoxChecks, sql.Everyone> { BoxChecks.rows() }

pub type Sightings {}
Sightings is tables.Shared { name = "sighting" }

pub fn sightings() -> sql.Writable<Sightings, sql.Everyone> { Sightings.rows() }
