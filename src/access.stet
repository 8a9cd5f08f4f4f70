// Who is calling, and which rows they may change. Everyone works at the one returns center, so
// anyone who is signed in may read its goods. A statement takes each table from a function here.

import json { Json }
import keys
import sql { Row, Rows }
import time { Date }
import server/auth
import server/db { Tx }
import server/http { SignedIn, Staff }
import server/row
import server/row_ids { Id }
import server/tables

// ## Callers

// In order of rank, since the library knows a role by its number.
pub type Role = inspector | manager
pub Role is Json
pub Role is Row

// A handler's first parameter is one of these. A manager may do all that an inspector may.
pub type Worker = SignedIn<Text>
pub type Manager = Staff<Text>

// The first migration adds this account, which is a manager's.
pub const admin_id = 1

data TokenOwner is Row { id: Int, role: Role }

// The admin's token is a setting. Every other is stored, as its hash.
pub fn sign_in(request: http.SignInRequest, admin_token: keys.Key) -> auth.SignIn<Text> {
  proof = auth.verify_key("ADMIN_TOKEN", request.bearer(), admin_token) catch e {
    return auth.key_unavailable(e)
  }

  if proof is not none {
    return auth.by_proof_lookup(proof, _ => :found("{admin_id}", Int(Role.manager)))
  }

  auth.by_hash(request.bearer(), hash => {
    owner = Accounts.whole().find_by_token<TokenOwner>("token_hash", hash) else return :unknown
    :found("{owner.id}", Int(owner.role))
  })
}

// ## Turns

type Center {}
Center is tables.Shared { name = "center" }

// Shows that this transaction holds the center's lock, and is the only way to change its goods or
// their terms. So those writes take turns, across all copies of the server, and what one has read
// stays true until it commits. A plan reads most of the open rows, so if it relied on being retried
// after a conflict, a busy floor could keep it from ever being saved.
pub check Turn { pub readonly account_id: Int, pub readonly now: Moment }

// Call this before reading anything that the write depends on.
pub fn take_turn(edit tx: Tx, caller_id: Str) -> Turn {
  _ = row.required(tx.one<Int>("select id from {Center.rows()} for update"))
  account_id = caller_id.to_int() else panic("sign_in names a caller by their account's id")

  // The clock is read after the wait, which may have passed a deadline.
  Turn { account_id, now: Clock.now() }
}

pub fn Turn.today(self) -> Date { time.date(@now) }

// ## Tables

pub type Writable<T> = sql.Writable<T, sql.Everyone>

pub type Accounts {}

Accounts is tables.OfMember {
  name = "account"
  member_column = "id"
}

pub fn accounts(manager: Manager) -> Writable<Accounts> { Accounts.whole().for_staff(manager) }

pub type Vendors {}
Vendors is tables.Shared { name = "vendor" }

pub Vendors is row_ids.Table {
  Key = Int
  fn column() -> row_ids.Column { Vendors.whole().ids_in("id") }
}

pub fn vendors() -> Rows<Vendors> { Vendors.rows().read_only() }
pub fn Turn.vendors(self) -> Writable<Vendors> { Vendors.rows() }

pub type Products {}

Products is tables.Shared {
  name = "product"
  fixed = ["vendor_id", "accessories"]
}

pub Products is row_ids.Table {
  Key = Int
  fn column() -> row_ids.Column { Products.whole().ids_in("id") }
}

pub fn products() -> Rows<Products> { Products.rows().read_only() }
pub fn Turn.products(self) -> Writable<Products> { Products.rows() }

pub type Units {}

Units is tables.Shared {
  name = "unit"
  fixed = ["reason", "received_on"]
}

pub Units is row_ids.Table {
  Key = Int
  fn column() -> row_ids.Column { Units.whole().ids_in("id") }
}

pub fn units() -> Rows<Units> { Units.rows().read_only() }
pub fn Turn.units(self) -> Writable<Units> { Units.rows() }

pub type UnitEvents {}
UnitEvents is tables.Shared { name = "unit_event" }

pub fn unit_events() -> Rows<UnitEvents> { UnitEvents.rows().read_only() }
pub fn Turn.unit_events(self) -> Writable<UnitEvents> { UnitEvents.rows() }

pub type Allowances {}

Allowances is tables.Shared {
  name = "allowance"
  fixed = ["vendor_id"]
}

pub Allowances is row_ids.Table {
  Key = Int
  fn column() -> row_ids.Column { Allowances.whole().ids_in("id") }
}

pub fn allowances() -> Rows<Allowances> { Allowances.rows().read_only() }
pub fn Turn.allowances(self) -> Writable<Allowances> { Allowances.rows() }

pub type BenchWeeks {}
BenchWeeks is tables.Shared { name = "bench_week" }

pub fn bench_weeks() -> Rows<BenchWeeks> { BenchWeeks.rows().read_only() }
pub fn Turn.bench_weeks(self) -> Writable<BenchWeeks> { BenchWeeks.rows() }

pub type Borrowings {}
Borrowings is tables.Shared { name = "borrowing" }

pub fn borrowings() -> Rows<Borrowings> { Borrowings.rows().read_only() }
pub fn Turn.borrowings(self) -> Writable<Borrowings> { Borrowings.rows() }
