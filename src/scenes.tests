// Helpers for the tests that run the real server beside an empty database, on a simulated network
// and clock. The clock starts on Monday 2027-03-01, just after 09:00 UTC.
import json
import keys { FakeKeys }
import sql
import server/db { Schema }
import server/scenarios { Reply, TestClient, as_user }
import server/test_db
import ./database
import ./main
import ./plan_store { Refiled }

const admin_token: Str = "the admin's token for tests"

// The test database accepts any client, so its password is empty.
pub fn fake_keys() -> FakeKeys {
  FakeKeys.with_keys([("DATABASE_URL", "".bytes), ("ADMIN_TOKEN", admin_token.bytes)])
}

pub fn with_server(scene: fn()) { test_db.run(main.main, database.Migrations.steps, scene) }

pub fn with_token(name: Str, token: Str) -> TestClient {
  as_user(name).with_header("authorization", "Bearer {token}")
}

pub fn admin() -> TestClient { with_token("admin", admin_token) }

pub fn join(name: Str, role: Str) -> TestClient {
  body = json.object().put("name", name).put("role", role).finish()
  id = admin().post("/members", body).int_at("id")
  with_token(name, admin().post("/members/{id}/token", "").text_at("token"))
}

// The members' ids are 1, 2 and 3, in this order.
pub data Committee { secretary: TestClient, chair: TestClient, nurse: TestClient }

pub fn with_committee(scene: fn(Committee)) {
  with_server(() => {
    secretary = join("Sam", "secretary")
    chair = join("Cleo", "chair")
    scene(Committee { secretary, chair, nurse: join("Nia", "member") })
  })
}

// Time passes quickest while the server is off.
pub fn skip(time: Duration) {
  scenarios.kill()
  scenarios.wait(time)
  scenarios.start([])
}

// Ten o'clock on a day of March 2027.
pub fn march(day: Int) -> Text { "2027-03-{day.zero_pad(2)}T10:00:00Z" }

pub fn Committee.add_meeting(self, day: Int, minutes: Int = 60) -> Int {
  body = json.object().put("starts_at", march(day)).put("minutes", minutes).finish()
  @secretary.post("/meetings", body).int_at("id")
}

pub fn Committee.add_topic(self, title: Str) -> Int {
  @secretary.post("/topics", json.object().put("title", title).finish()).int_at("id")
}

// The nurse presents it, unless you say who does.
pub fn item_body(topic: Int, minutes: Int, after: [Int] = [], presenter: Int = 3) -> json.Writer {
  json.object()
    .put("topic_id", topic)
    .put("title", "An item of {minutes} minutes")
    .put("minutes", minutes)
    .put("presenter_id", presenter)
    .put("prerequisites", after)
}

pub fn Committee.add_item(self, take body: json.Writer) -> Int {
  @secretary.post("/items", body.finish()).int_at("id")
}

// Takes each meeting's day and length, and each item's length. Both are numbered from 1, and the
// items are of topic 1.
pub fn with_business(meetings: [(Int, Int)], items: [Int], scene: fn(Committee)) {
  with_committee(committee => {
    for (day, minutes) in meetings { _ = committee.add_meeting(day, minutes) }
    topic = committee.add_topic("Doors")
    for minutes in items { _ = committee.add_item(item_body(topic, minutes)) }
    scene(committee)
  })
}

pub fn absence_body(starts_at: Str, ends_at: Str) -> Text {
  json.object().put("starts_at", starts_at).put("ends_at", ends_at).finish()
}

// An absence from the start of a meeting on one day of March to the start of one on another.
pub fn away(from: Int, until: Int) -> Text { absence_body(march(from), march(until)) }

pub fn Committee.agenda(self, meeting: Int) -> List<Int> {
  reply = @nurse.get("/meetings/{meeting}")
  List.filled_by(reply.int_at("agenda.size"), at => reply.int_at("agenda.{at}.id"))
}

pub fn Committee.unplaced(self) -> List<Int> {
  reply = @chair.get("/unplaced")
  List.filled_by(reply.int_at("items.size"), at => reply.int_at("items.{at}.id"))
}

data SentEntry is json.Json { item_id: Int, outcome: Text, note: Text }

// Takes each item's id and outcome.
pub fn minutes_body(outcomes: [(Int, Str)]) -> Text {
  entries = outcomes.map(((item_id, outcome)) => {
    SentEntry { item_id, outcome, note: "Item {item_id} was {outcome}." }
  })

  json.object().put("notes", "All were present.").put("entries", entries).finish()
}

// Items 1, 2 and 3 are on meeting 1, which has begun. Item 4 is on meeting 2, and depends on
// item 1.
pub fn after_a_meeting(scene: fn(Committee)) {
  with_committee(committee => {
    for on in [1, 9, 16] { _ = committee.add_meeting(on) }
    topic = committee.add_topic("Doors")
    for _ in 0..3 { _ = committee.add_item(item_body(topic, 20)) }
    _ = committee.add_item(item_body(topic, 20, after: [1]))
    _ = committee.chair.post("/items/1/papers", `{"title":"Survey","url":"https://example.org/s"}`)
    scenarios.wait(2h)
    scene(committee)
  })
}

pub const first_draft = [(1, "finished"), (2, "carried_over"), (3, "not_reached")]

// Action 1 is in the draft minutes of meeting 1. It's member 3's, and is due on 2040-03-01.
pub fn with_agreed_action(scene: fn(Committee)) {
  after_a_meeting(committee => {
    _ = committee.secretary.put("/meetings/1/minutes", minutes_body(first_draft))
    action = `{"text":"Order pads","owner_id":3,"due_on":"2040-03-01"}`
    added = committee.secretary.post("/meetings/1/minutes/items/1/actions", action)
    expect added.int_at("revision") == 2
    scene(committee)
  })
}

// Each of a reply's moves, as "item:from>to", with a dash for no meeting.
pub fn moves(reply: Reply) -> List<Text> {
  json.decode<Refiled>(reply.body).moves.map(move => {
    (from, to) = (move.from_meeting_id, move.to_meeting_id)
    "{move.item_id}:{from.map(id => "{id}") else "-"}>{to.map(id => "{id}") else "-"}"
  })
}

// The reply's status, and the code that says why.
pub fn refusal(reply: Reply) -> Text { "{reply.status()} {reply.text_at("code")}" }

// The reply's status, and the field that it blames.
pub fn blamed(reply: Reply) -> Text { "{reply.status()} {reply.text_at("field")}" }

// Every row that a request can write. To see that nothing changed, compare this before and after.
pub fn stored() -> List<List<Text?>> {
  test_db.rows("""
    select t::text from member t union all select t::text from absence t
    union all select t::text from meeting t union all select t::text from topic t
    union all select t::text from item t union all select t::text from prerequisite t
    union all select t::text from paper t union all select t::text from action t
    union all select t::text from minutes t union all select t::text from entry t
    union all select t::text from event t order by 1
    """)
}

// Sends a statement past the server, and returns the name of the rule that refused it, if one did.
pub fn refused_by(statement: Sql) -> Text? {
  with db.Pool = db.new_pool(), db.Db = test_db.of_scene() {
    db.transaction(tx => tx.execute(db.unchecked(statement))) catch e {
      return "{e}".trim_prefix("it broke the rule ")
    }
  }

  none
}
