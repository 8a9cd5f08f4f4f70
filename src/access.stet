// Who is calling, and which rows they may change. Everyone works at the one returns center, so
// anyone who is signed in may read its goods. A statement takes each table from a function here.

import json { Json }
import keys
import sql { Row, Rows }
import server/auth
import server/http { SignedIn, Staff }
import server/row_ids { Id }
import server/tables

// ## Callers

// In order of rank, since the library knows a role by its number.
pub type Role = inspector | manager
pub Role is Json
pub Role is Row

// A handler's first parameter is one of these. A manager may do all that an inspector may.
pub type Worker = SignedIn<Text>
pub type Manager = Staff<Text>

// The first migration adds this account, which is a manager's.
const admin_id: Str = "1"

data TokenOwner is Row { id: Int, role: Role }

// The admin's token is a setting. Every other is stored, as its hash.
pub fn sign_in(request: http.SignInRequest, admin_token: keys.Key) -> auth.SignIn<Text> {
  proof = auth.verify_key("ADMIN_TOKEN", request.bearer(), admin_token) catch e {
    return auth.key_unavailable(e)
  }

  if proof is not none {
    return auth.by_proof_lookup(proof, _ => :found(copy admin_id, Int(Role.manager)))
  }

  auth.by_hash(request.bearer(), hash => {
    owner = Accounts.whole().find_by_token<TokenOwner>("token_hash", hash) else return :unknown
    :found("{owner.id}", Int(owner.role))
  })
}

// ## Tables

pub type Writable<T> = sql.Writable<T, sql.Everyone>

pub type Accounts {}

Accounts is tables.OfMember {
  name = "account"
  member_column = "id"
}

pub fn accounts(manager: Manager) -> Writable<Accounts> { Accounts.whole().for_staff(manager) }

pub type Vendors {}
Vendors is tables.Shared { name = "vendor" }

pub Vendors is row_ids.Table {
  Key = Int
  fn column() -> row_ids.Column { Vendors.whole().ids_in("id") }
}

pub fn vendors() -> Rows<Vendors> { Vendors.rows().read_only() }
pub fn vendors_to_change(_: Manager) -> Writable<Vendors> { Vendors.rows() }
