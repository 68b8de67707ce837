// The tables, and the rules that the database itself keeps.
import server/db
import server/idempotency_sql

pub type Migrations {}

// At startup the server runs any of these that it hasn't run before. To change a table, add a step
// at the end, and never edit one that has run.
pub Migrations is db.Schema {
  steps = [
    // Another app has another id, so neither starts on the other's database.
    db.app_id("f59b2eb8b4695462"),
    idempotency_sql.create_table,
    db.step(
      "create_account",
      """
        create table account (
          id bigserial primary key,
          name text not null,
          role text not null check (role in ('manager', 'warehouse', 'coordinator', 'admin')),
          token_hash bytea unique);
        insert into account (name, role) values ('admin', 'admin')
        """,
    ),
    db.step(
      "create_pantry",
      """
        create table pantry (
          id bigserial primary key,
          name text not null unique,
          contact_name text not null,
          phone text not null);
        alter table account
          add pantry_id bigint references pantry,
          add constraint manager_has_pantry check ((role = 'manager') = (pantry_id is not null))
        """,
    ),
  ]
}
