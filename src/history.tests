import keys
import server/scenarios
import ./ledger { Event, read_history }
import ./scenes { Committee, item_body, minutes_body, moves, skip, with_committee }

with scenarios
with Keys, keys.KeyChecks = scenes.fake_keys()

fn kinds(events: [Event]) -> Text { events.map(event => event.kind).join(" ") }

test "a member reads a topic's history across meetings, and across a merge" {
  with_committee(committee => {
    for on in [2, 9] { _ = committee.add_meeting(on) }
    for title in ["Doors", "Noise", "Parking"] { _ = committee.add_topic(title) }
    (secretary, chair) = (committee.secretary, committee.chair)
    _ = committee.add_item(item_body(1, 20))
    _ = committee.add_item(item_body(3, 20))
    _ = chair.post("/meetings/1/cancel", "")
    skip(9 * 24h)
    _ = secretary.put("/meetings/2/minutes", minutes_body([(1, "carried_over"), (2, "finished")]))
    _ = chair.post("/meetings/2/minutes/approve", `{"revision":1}`)
    _ = committee.add_item(item_body(2, 20))
    _ = chair.post("/topics/1/merge", `{"into":2}`)
    _ = chair.post("/items/1/withdraw", "")

    events = read_history(committee.nurse, 2)
    expect kinds(events) == "added placed moved minuted unplaced added merged withdrawn"
    expect events[2].cause == "meeting_canceled"
    expect events[2].from_meeting_id == 1 and events[2].meeting_id == 2
    expect events[3].note == "Item 1 was carried_over." and events[3].is_approved == true
    expect events[3].topic_title == "Doors" and events[7].topic_title == "Noise"
    expect committee.nurse.get("/topics/1/history").body
      == committee.nurse.get("/topics/2/history").body
    expect committee.nurse.get("/topics/9/history").status() == 404

    next = committee.nurse.get("/topics/2/history?limit=3").text_at("next")
    expect committee.nurse.get("/topics/2/history?after={next}").text_at("items.0.kind")
      == "minuted"
  })
}

test "the history tells when a correction finishes an item that had been refiled" {
  with_committee(committee => {
    for on in [2, 9] { _ = committee.add_meeting(on) }
    _ = committee.add_item(item_body(committee.add_topic("Doors"), 20))
    skip(2 * 24h)
    for outcome in ["carried_over", "finished", "finished"] {
      _ = committee.secretary.put("/meetings/1/minutes", minutes_body([(1, outcome)]))
    }

    events = read_history(committee.nurse, 1)
    expect kinds(events) == "added placed minuted moved minuted"
    expect events[4].outcome == "finished" and events[4].meeting_id == 1
  })
}

// ## Corrections

// Item 1, of topic 1, fills meeting 1. That has been held, and its draft has carried the item over
// to meeting 2.
fn with_item_carried_over(scene: fn(Committee)) {
  with_committee(committee => {
    for on in [1, 11] { _ = committee.add_meeting(on) }
    for title in ["Noise", "Doors"] { _ = committee.add_topic(title) }
    _ = committee.add_item(item_body(1, 60))
    scenarios.wait(2h)
    expect committee.write_outcome("carried_over") == ["1:1>2"]
    scene(committee)
  })
}

fn Committee.write_outcome(self, outcome: Str) -> List<Text> {
  moves(@secretary.put("/meetings/1/minutes", minutes_body([(1, outcome)])))
}

// What topic 1's history shows in one field, for each of the `minuted` events.
fn Committee.minuted_events<T: Copy + Owned>(self, field: fn(Event) -> T?) -> List<T> {
  read_history(@nurse, 1)
    .filter(event => event.kind == "minuted")
    .map(event => field(event) else panic("a minuted event has that field"))
}

test "each correction's outcome stays in the history, and only the last is approved" {
  with_item_carried_over(committee => {
    expect committee.write_outcome("finished") == []
    other = committee.add_item(item_body(2, 60))
    expect committee.write_outcome("carried_over") == [] and committee.agenda(2) == [other]
    noted = `{"entries":[{"item_id":1,"outcome":"carried_over","note":"Later"}]}`
    expect committee.secretary.put("/meetings/1/minutes", noted).int_at("revision") == 4

    expect kinds(read_history(committee.nurse, 1)) == "added placed minuted moved minuted minuted"
    expect committee.minuted_events(event => event.outcome)
      == ["carried_over", "finished", "carried_over"]
    expect committee.minuted_events(event => event.note) == ["Later", "Later", "Later"]
    expect committee.minuted_events(event => event.is_approved) == [false, false, false]

    _ = committee.chair.post("/meetings/1/minutes/approve", `{"revision":4}`)
    expect committee.minuted_events(event => event.is_approved) == [false, false, true]
  })
}

test "after a merge, a correction's event names the topic as its minutes do" {
  with_item_carried_over(committee => {
    _ = committee.chair.post("/topics/1/merge", `{"into":2}`)
    expect committee.write_outcome("not_reached") == [] and committee.agenda(2) == [1]
    expect committee.minuted_events(event => event.outcome) == ["carried_over", "not_reached"]

    _ = committee.write_outcome("finished")
    expect committee.minuted_events(event => event.topic_id) == [1, 1, 1]
    expect committee.minuted_events(event => event.topic_title) == ["Noise", "Noise", "Noise"]
    expect committee.nurse.get("/topics/2/history").body
      == committee.nurse.get("/topics/1/history").body
  })
}

test "a draft and its events keep the titles and the presenter that it was first written with" {
  with_committee(committee => {
    secretary = committee.secretary
    (_, _) = (committee.add_meeting(1), committee.add_topic("Noise"))
    _ = scenes.join("Max", "member")
    _ = secretary.post("/items", `{"topic_id":1,"title":"A","minutes":20,"presenter_id":1}`)
    scenarios.wait(2h)
    _ = committee.write_outcome("carried_over")
    expect secretary.patch("/items/1", `{"title":"B","presenter_id":4}`).status() == 200
    expect secretary.patch("/topics/1", `{"title":"Doors"}`).status() == 204
    _ = committee.write_outcome("finished")

    draft = secretary.get("/meetings/1/minutes")
    expect draft.text_at("entries.0.title") == "A"
    expect draft.text_at("entries.0.topic_title") == "Noise"
    expect draft.text_at("entries.0.presenter_name") == "Sam"

    events = read_history(secretary, 1)
    expect kinds(events) == "added placed minuted unplaced minuted"
    for event in events {
      (item_title, topic_title) = if event.kind == "minuted" {
        ("A", "Noise")
      } else {
        ("B", "Doors")
      }

      expect event.item_title == item_title and event.topic_title == topic_title
    }
  })
}
