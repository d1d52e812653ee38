// Statements that go past the server, as one would from a route that forgot to refile. Each that's
// refused is beside the nearest one that's fair.
import keys
import server/scenarios
import ./scenes {
  Committee, after_a_meeting, away, first_draft, item_body, minutes_body, moves, refused_by, skip,
  with_agreed_action, with_committee,
}

with scenarios
with Keys, keys.KeyChecks = scenes.fake_keys()

// ## Agendas

// Meetings 1, 2 and 3 are on the 2nd, 9th and 16th, at ten o'clock. Meeting 2 has items 1 and 2,
// and the second depends on the first. Item 3 is unplaced. Member 3 presents them all.
fn with_agenda(scene: fn(Committee)) {
  with_committee(committee => {
    _ = committee.add_meeting(2, 5)
    for on in [9, 16] { _ = committee.add_meeting(on) }
    topic = committee.add_topic("Doors")
    _ = committee.add_item(item_body(topic, 10))
    _ = committee.add_item(item_body(topic, 10, after: [1]))
    _ = committee.add_item(item_body(topic, 90))
    scene(committee)
  })
}

test "the database refuses an item that's placed after its deadline" {
  with_agenda(_ => {
    expect refused_by("update item set deadline = '2027-03-09T09:59:59Z' where id = 2")
      == "item_is_by_its_deadline"
    expect refused_by("update item set deadline = '2027-03-09T10:00Z' where id = 2") is none
    expect refused_by(
      "update item set meeting_id = 3, not_before = '2027-03-16T10:00Z' where id = 2"
    ) == "item_is_by_its_deadline"
  })
}

test "the database refuses a wrong start for an item's last meeting" {
  with_agenda(_ => {
    expect refused_by("update item set meeting_id = 3 where id = 2")
      == "placed_item_records_its_start"
    expect refused_by("update item set not_before = null where id = 2")
      == "placed_item_records_its_start"
    expect refused_by("update meeting set starts_at = '2027-03-10T10:00Z' where id = 2")
      == "placed_item_records_its_start"
    expect refused_by(
      "update item set meeting_id = 3, not_before = '2027-03-16T10:00Z' where id = 2"
    ) is none

    expect refused_by(
      "update item set meeting_id = null, position = null, not_before = '2040-01-01Z' where id = 2"
    ) == "unplaced_item_keeps_its_start"
    expect refused_by("update item set meeting_id = null, position = null where id = 2") is none
    expect refused_by("update item set not_before = null where id = 2")
      == "unplaced_item_keeps_its_start"
    expect refused_by(
      "insert into item (topic_id, title, minutes, presenter_id, not_before) values (1, 'A', 5, 3, now())"
    ) == "new_item_has_had_no_meeting"
    expect refused_by("""
      insert into item (topic_id, title, minutes, presenter_id, meeting_id, position, not_before)
      values (1, 'A', 5, 3, 2, 9, '2027-03-09T10:00Z')
      """)
      == "new_item_has_had_no_meeting"
  })
}

test "an item needs a position on an agenda, and may keep it when it leaves" {
  with_agenda(_ => {
    expect refused_by("update item set position = null where id = 2") == "a value is invalid"
    expect refused_by("update item set meeting_id = null where id = 2") is none
  })
}

test "the database refuses an item whose presenter is away" {
  with_agenda(_ => {
    expect refused_by("insert into absence values (1, 3, '2027-03-08Z', '2027-03-09T10:01Z')")
      == "absent_member_presents_nothing"
    expect refused_by("insert into absence values (1, 3, '2027-03-08Z', '2027-03-09T10:00Z')")
      is none
    expect refused_by("insert into absence values (2, 3, '2027-03-09T10:59Z', '2027-03-20Z')")
      == "absent_member_presents_nothing"
    expect refused_by("insert into absence values (2, 3, '2027-03-09T11:00Z', '2027-03-20Z')")
      is none
    expect refused_by("update absence set ends_at = '2027-03-10Z' where id = 1")
      == "absence_is_not_edited"
    expect refused_by("update meeting set minutes = 61 where id = 2")
      == "meeting_has_its_presenters"
    expect refused_by("update meeting set minutes = 61 where id = 3") is none
    expect refused_by(
      "update item set meeting_id = 3, not_before = '2027-03-16T10:00Z' where id = 2"
    ) == "item_has_its_presenter"

    expect refused_by("insert into absence values (3, 2, '2027-03-08Z', '2027-03-10Z')") is none
    expect refused_by("update item set presenter_id = 2 where id = 1") == "item_has_its_presenter"
    expect refused_by("update item set presenter_id = 1 where id = 1") is none
  })
}

test "the database refuses an item that comes before its prerequisite" {
  with_agenda(_ => {
    expect refused_by("update item set position = 9 where id = 1")
      == "item_keeps_prerequisites_in_order"
    expect refused_by("update item set position = 0 where id = 2")
      == "item_keeps_prerequisites_in_order"
    expect refused_by("update item set meeting_id = null, position = null where id = 1")
      == "item_keeps_prerequisites_in_order"
    expect refused_by(
      "update item set meeting_id = 3, not_before = '2027-03-16T10:00Z' where id = 1"
    ) == "item_keeps_prerequisites_in_order"
    expect refused_by("insert into prerequisite values (2, 3)") == "new_prerequisite_is_in_order"
    expect refused_by("update prerequisite set first_id = 3") == "prerequisite_is_not_edited"
    expect refused_by("insert into prerequisite values (3, 2)") is none

    expect refused_by("""
      update item set minutes = 5, meeting_id = 1, position = 9, not_before = '2027-03-02T10:00Z'
      where id = 1
      """)
      is none
    expect refused_by(
      "update item set state = 'finished', meeting_id = null, position = null where id = 1"
    ) is none
    expect refused_by("update item set state = 'open' where id = 1")
      == "item_keeps_prerequisites_in_order"
  })
}

test "once a meeting has begun, its presenter may be called away and a prerequisite put off" {
  with_agenda(committee => {
    chair = committee.chair
    _ = chair.patch("/items/1", `{"minutes":5}`)
    expect moves(chair.post("/items/1/move", `{"meeting_id":1}`)) == ["1:2>1"]
    skip(8 * 24h + 90m)

    expect moves(chair.post("/members/3/absences", away(8, 10))) == []
    expect moves(chair.post("/meetings/1/cancel", "")) == ["1:1>3"]
    _ = committee.add_topic("Noise")
    expect moves(chair.post("/topics/1/merge", `{"into":2}`)) == []
    expect committee.agenda(2) == [2]
  })
}

// ## Minutes and the history

test "the database itself refuses to change approved minutes, or to overfill an agenda" {
  after_a_meeting(committee => {
    _ = committee.secretary.put("/meetings/1/minutes", minutes_body(first_draft))
    expect refused_by("update entry set note = 'Amended'") is none
    expect refused_by("update minutes set notes = 'Amended'") is none
    _ = committee.chair.post("/meetings/1/minutes/approve", `{"revision":1}`)

    expect refused_by("update entry set note = 'Forged'") == "approved_entry_is_final"
    expect refused_by("update minutes set approved_at = null, approved_by = null")
      == "approved_minutes_are_final"
    expect refused_by("delete from entry") == "entries_are_kept"
    expect refused_by(
      "insert into entry values (1, 4, 9, 'A', 1, 'B', 1, 'C', '[]', 'finished', '')"
    ) == "entry_joins_a_draft"
    expect refused_by("update item set minutes = 21 where id = 4") == "agenda_has_time"
    expect refused_by("update meeting set state = 'canceled' where id = 2")
      == "only_planned_meetings_have_items"
  })
}

test "the database itself keeps the actions that approved minutes record" {
  with_agreed_action(committee => {
    _ = committee.chair.post("/meetings/1/minutes/approve", `{"revision":2}`)
    approved = committee.chair.get("/meetings/1/minutes")
    expect refused_by("update action set text = 'Forged'") == "action_keeps_its_text_and_item"
    expect refused_by("delete from action") == "approved_action_is_kept"
    expect refused_by("""
      insert into action (item_id, meeting_id, text, owner_id, minuted_owner_id)
      values (1, 1, 'A', 1, 1)
      """)
      == "action_joins_a_draft"
    expect committee.chair.get("/meetings/1/minutes").body == approved.body
  })
}

test "the database itself keeps the owner and the date that approved minutes show" {
  with_agreed_action(committee => {
    expect refused_by("update action set minuted_owner_id = null") == "a value is invalid"
    expect refused_by("update action set minuted_owner_id = 2, minuted_due_on = null") is none
    _ = committee.chair.post("/meetings/1/minutes/approve", `{"revision":2}`)

    expect refused_by("update action set minuted_owner_id = 3") == "approved_action_is_final"
    expect refused_by("update action set minuted_due_on = '2040-03-01'")
      == "approved_action_is_final"
    expect committee.nurse.get("/meetings/1/minutes").json_at("entries.0.actions")
      == `[{"id":1,"item_id":1,"text":"Order pads","owner_id":2,"due_on":null}]`
  })
}

test "the database itself keeps an event's outcome" {
  after_a_meeting(committee => {
    _ = committee.secretary.put("/meetings/1/minutes", minutes_body(first_draft))
    expect refused_by("update event set outcome = 'finished' where kind = 'minuted'")
      == "event_is_final"
    expect refused_by("insert into event (kind, topic_id) values ('minuted', 1)")
      == "a value is invalid"
  })
}
