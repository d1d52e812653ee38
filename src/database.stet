// The tables, and the rules that the database keeps for every writer.
import server/db
import server/idempotency_sql

pub type Migrations {}

// At startup the server runs any of these that it hasn't run before. To change a table, add a step
// at the end, and never edit one that has run.
pub Migrations is db.Schema {
  steps = [
    db.app_id("2fc399b887ed117a"),
    idempotency_sql.create_table,
    db.step(
      "create_member",
      """
        create table member (
          id bigserial primary key,
          name text not null,
          role text not null check (role in ('member', 'secretary', 'chair')),
          token_hash bytea unique)
        """,
    ),
    db.step(
      "create_meeting",
      """
        create table meeting (
          id bigserial primary key,
          starts_at timestamptz not null,
          minutes integer not null check (minutes between 1 and 1440),
          state text not null default 'planned'
            check (state in ('planned', 'canceled', 'combined', 'held')),
          constraint one_meeting_at_a_time exclude using gist (tsrange(
            starts_at at time zone 'UTC',
            starts_at at time zone 'UTC' + minutes * interval '1 minute') with &&)
            where (state in ('planned', 'held')));
        create index meeting_by_start on meeting (starts_at, id);
        create index planned_meeting on meeting (id) where state = 'planned'
        """,
    ),
    db.step("create_topic", "create table topic (id bigserial primary key, title text not null)"),
  ]
}
