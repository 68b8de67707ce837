// A coordinator keeps the list of pantries, and of whom to phone at each. A pantry is never
// deleted, since a recall may need it years later.
import error
import format { Flat }
import json { Json }
import sql { Row }
import server/db { Page, Tx }
import server/http { Created }
import server/row
import server/row_ids { Id }
import server/verbs { Verbs }
import ./access { Coordinator, Pantries, User }
import ./fields { Name, Paging }
import ./changes

pub fn add_routes(edit router: http.Router<access.Credential>) {
  router.query("GET /pantries", list_pantries)
  router.query("GET /pantries/:id", show_pantry)
  changes.add(edit router, "POST /pantries", add_pantry)
  changes.add(edit router, "PUT /pantries/:id", update_pantry)
}

// A pantry's name, and whom to phone there.
pub data Contact is Json, Row { name: Text, contact_name: Text, phone: Text }

data Pantry is Json, Row { id: Id<Pantries>, contact: Flat<Contact> }

fn list_pantries(user: User, edit tx: Tx, paging: Paging) -> Page<Pantry> {
  tx.page<Pantry>(access.visible_pantries(user), "id", paging.page())
}

fn show_pantry(user: User, edit tx: Tx, id: Int) -> Pantry {
  error.found(tx.find<Pantry>(access.visible_pantries(user), id))
}

// Fails with 404 unless the user may reach the pantry.
pub fn check_visible(user: User, edit tx: Tx, id: Int) {
  access.check_exists(edit tx, access.visible_pantries(user), id)
}

// Returns the contact of each of these pantries that the user may reach, by its id.
pub fn find_contacts(user: User, edit tx: Tx, ids: [Int]) -> Map<Int, Contact> {
  found = tx.all<Pantry>("select * from {access.visible_pantries(user)} where id = any({ids})")
  Map.of(found, pantry => (pantry.id.value, pantry.contact.value))
}

// A person dials this, so any form will do, as long as there's a number in it.
type Phone = Text
  where it.char_count() <= 200 and it.bytes.any(byte => byte.is_digit()), "must be a phone number"

data Details is Json { name: Name, contact_name: Name, phone: Phone }

// If another pantry has the name, the unique key makes this a 409. So it does for an update.
fn add_pantry(coordinator: Coordinator, edit tx: Tx, new: Details) -> Created<Pantry> {
  Created(row.required(tx.execute_one<Pantry>("""
    insert into {access.pantries_to_edit(coordinator)} (name, contact_name, phone)
    values ({new.name}, {new.contact_name}, {new.phone}) returning *
    """)))
}

fn update_pantry(coordinator: Coordinator, edit tx: Tx, id: Int, new: Details) -> Pantry {
  error.found(tx.execute_one<Pantry>("""
    update {access.pantries_to_edit(coordinator)}
    set name = {new.name}, contact_name = {new.contact_name}, phone = {new.phone}
    where id = {id} returning *
    """))
}
