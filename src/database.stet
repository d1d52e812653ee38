// The tables, and the rules that the database keeps for every writer.
import server/db
import server/idempotency_sql

pub type Migrations {}

// At startup the server runs any of these that it hasn't run before. To change a table, add a step
// at the end, and never edit one that has run.
pub Migrations is db.Schema {
  steps = [
    db.app_id("2fc399b887ed117a"),
    idempotency_sql.create_table,
    db.step(
      "create_member",
      """
        create table member (
          id bigserial primary key,
          name text not null,
          role text not null check (role in ('member', 'secretary', 'chair')),
          token_hash bytea unique)
        """,
    ),
  ]
}
