// The server starts on a database that an older build wrote, and migrates it.
import keys
import sql
import server/db
import server/scenarios { TestClient }
import server/test_db
import ./database
import ./ledger
import ./main
import ./scenes { minutes_body }

with scenarios
with Keys, keys.KeyChecks = scenes.fake_keys()

// The migrations before the one whose statement begins with these words. A step's name is private.
fn steps_before(opening: Str) -> List<db.Step> {
  steps = database.Migrations.steps
  at = steps.find_where(step => step.statement().with_placeholders().starts_with(opening))
  copy steps[..at else panic("no migration begins that way")]
}

// Approved minutes with two actions, and a third action that's in none. A rule is checked at the
// commit, so the approval comes after one.
const approved_minutes: List<Sql> = [
  """
    insert into member (name, role) values ('Cleo', 'chair'), ('Max', 'member');
    insert into meeting (starts_at, minutes, state) values ('2027-02-01T10:00Z', 60, 'held');
    insert into topic (title) values ('Doors');
    insert into item (topic_id, title, minutes, presenter_id, state)
    values (1, 'Closers', 10, 2, 'finished');
    insert into minutes (meeting_id, starts_at, notes) values (1, '2027-02-01T10:00Z', '');
    insert into entry values (1, 1, 0, 'Closers', 1, 'Doors', 2, 'Max', '[]', 'finished', '');
    insert into action (item_id, meeting_id, text, owner_id, due_on, is_done)
    values (1, 1, 'A', 2, '2040-03-01', false), (1, 1, 'B', 1, null, true), (1, null, 'C', 2, null, false)
    """,
  "update minutes set approved_by = 1, approved_at = now()",
]

test "minutes that an older build approved keep their actions' owners and dates" {
  older_steps = steps_before("alter table action add column minuted_owner_id")
  test_db.run(main.main, older_steps, inserts: approved_minutes, () => {
    secretary = scenes.join("Sam", "secretary")
    for id in 1..=3 {
      body = `{"owner_id":3,"due_on":"2041-01-01","is_done":false}`
      expect secretary.patch("/actions/{id}", body).status() == 204
    }

    expect secretary.get("/meetings/1/minutes").json_at("entries.0.actions")
      == `[{"id":1,"item_id":1,"text":"A","owner_id":2,"due_on":"2040-03-01"},`
        + `{"id":2,"item_id":1,"text":"B","owner_id":1,"due_on":null}]`
    expect secretary.get("/actions?owner_id=3").int_at("items.size") == 3
  })
}

// A draft that has carried item 1 over, with no other meeting to go to.
const draft_minutes: Sql = """
  insert into member (name, role) values ('Max', 'member');
  insert into meeting (starts_at, minutes, state) values ('2027-02-01T10:00Z', 60, 'held');
  insert into topic (title) values ('Noise');
  insert into item (topic_id, title, minutes, presenter_id) values (1, 'Closers', 10, 1);
  insert into minutes (meeting_id, starts_at, notes) values (1, '2027-02-01T10:00Z', '');
  insert into entry values (1, 1, 0, 'Closers', 1, 'Noise', 1, 'Max', '[]', 'carried_over', '');
  insert into event (kind, topic_id, item_id, meeting_id)
  values ('placed', 1, 1, 1), ('minuted', 1, 1, 1)
  """

fn outcomes(reader: TestClient) -> List<Text> {
  ledger.read_history(reader, 1).filter_map(event => event.outcome)
}

test "an event that an older build stored keeps the outcome that it was showing" {
  older_steps = steps_before("alter table event add column outcome")
  test_db.run(main.main, older_steps, inserts: [draft_minutes], () => {
    secretary = scenes.join("Sam", "secretary")
    expect outcomes(secretary) == ["carried_over"]
    expect secretary.put("/meetings/1/minutes", minutes_body([(1, "finished")])).status() == 200
    expect outcomes(secretary) == ["carried_over", "finished"]
  })
}
