// The vendors that goods can be sent back to.
import error
import json { Json }
import sql { Row }
import server/db { Page, Tx }
import server/http { Created }
import server/row_ids { Id }
import server/verbs { Verbs }
import ./access { Manager, Vendors, Worker }
import ./fields { Name, Paging }
import ./requests { Inputs }

pub fn add_routes(edit router: http.Router<Text>) {
  router.read("GET /vendors", list_vendors)
  router.change("POST /vendors", add_vendor)
}

pub const inputs: List<Inputs> = [
  Inputs { route: "GET /vendors", query: "limit after" },
  Inputs { route: "POST /vendors", has_body: true },
]

data Vendor is Json, Row { id: Id<Vendors>, name: Text }
data NewVendor is Json { name: Name }

fn list_vendors(_: Worker, paging: Paging) -> Page<Vendor> {
  db.page<Vendor>(access.vendors(), "id", paging.page())
}

fn add_vendor(manager: Manager, edit tx: Tx, new: NewVendor) -> Created<Vendor> {
  turn = access.take_turn(edit tx, manager.id)
  added = tx.execute_one<Vendor>("""
    insert into {turn.vendors()} (name) values ({new.name})
    on conflict (name) do nothing returning *
    """)
  Created(added else fail error.conflict("another vendor has that name", code: "name_taken"))
}

// Fails with 400 unless a request's `vendor_id` names a vendor.
pub fn check_exists(edit tx: Tx, id: Id<Vendors>) {
  _ = error.check_field("vendor_id", tx.find<Vendor>(access.vendors(), id), "isn't a vendor's id")
}
