import keys
import server/scenarios { Reply, wait }
import ./scenes { Committee, away, blamed, item_body, march, moves, refusal, with_committee }

with scenarios
with Keys, keys.KeyChecks = scenes.fake_keys()

test "a new item goes to the first meeting that can take it, or waits for one" {
  with_committee(committee => {
    (_, _, topic) =
      (committee.add_meeting(2), committee.add_meeting(9), committee.add_topic("Doors"))
    secretary = committee.secretary
    expect moves(secretary.post("/items", item_body(topic, 40).finish())) == ["1:->1"]
    expect moves(secretary.post("/items", item_body(topic, 40).finish())) == ["2:->2"]
    expect moves(secretary.post("/items", item_body(topic, 5, after: [2, 2]).finish())) == ["3:->2"]
    expect moves(secretary.post("/items", item_body(topic, 40).finish())) == []
    urgent = item_body(topic, 30).put("deadline", march(10))
    expect moves(secretary.post("/items", urgent.finish())) == []

    added = secretary.post("/meetings", `{"starts_at":"2027-03-16T10:00:00Z","minutes":90}`)
    expect moves(added) == ["4:->3"]
  })
}

test "an item names a real topic, presenter and prerequisites" {
  with_committee(committee => {
    topic = committee.add_topic("Doors")
    for (field, body) in [
      ("prerequisites", item_body(topic, 5, after: [1]).finish()),  // The id that it would get.
      ("prerequisites", item_body(topic, 5, after: [99]).finish()),
      ("topic_id", item_body(99, 5).finish()),
      ("presenter_id", item_body(topic, 5, presenter: 99).finish()),
      ("minutes", item_body(topic, 0).finish()),
    ] {
      reply = committee.secretary.post("/items", body)
      expect blamed(reply) == "400 {field}"
    }

    expect committee.nurse.post("/items", item_body(topic, 5).finish()).status() == 403
  })
}

test "an edit refiles the item if it no longer fits" {
  with_committee(committee => {
    for on in [2, 9] { _ = committee.add_meeting(on) }
    (topic, secretary) = (committee.add_topic("Doors"), committee.secretary)
    for _ in 0..2 { _ = committee.add_item(item_body(topic, 30)) }

    expect moves(secretary.patch("/items/1", `{"title":"Soft closers"}`)) == []
    expect moves(secretary.patch("/items/1", `{"prerequisites":[2]}`)) == []
    expect committee.agenda(1) == [2, 1]
    expect moves(secretary.patch("/items/1", `{"minutes":31}`)) == ["1:1>2"]
    expect moves(secretary.patch("/items/1", `{"deadline":"2027-03-05T00:00:00Z"}`)) == ["1:2>-"]
    expect moves(secretary.patch("/items/1", `{"deadline":null}`)) == ["1:->2"]
    expect secretary.get("/items/1").text_at("title") == "Soft closers"
    expect secretary.patch("/items/1", `{"presenter_id":9}`).status() == 400
    expect secretary.patch("/items/1", `{"meeting_id":1}`).status() == 400
    expect secretary.patch("/items/1", `{"title":null}`).status() == 400
    expect secretary.patch("/items/9", `{"minutes":1}`).status() == 404
    expect secretary.patch("/items/9", `{"minutes":0}`).status() == 404
  })
}

test "prerequisites can't go round in a circle" {
  with_committee(committee => {
    topic = committee.add_topic("Doors")
    first = committee.add_item(item_body(topic, 5))
    second = committee.add_item(item_body(topic, 5, after: [first]))
    _ = committee.add_item(item_body(topic, 5, after: [second]))
    expect refusal(committee.secretary.patch("/items/1", `{"prerequisites":[3]}`)) == "409 cycle"
    expect committee.secretary.patch("/items/1", `{"prerequisites":[1]}`).status() == 400
    expect committee.nurse.get("/items/1").json_at("prerequisites") == "[]"
  })
}

test "withdrawing an item frees its time, unless another depends on it" {
  with_committee(committee => {
    (_, topic, chair) = (committee.add_meeting(2), committee.add_topic("Doors"), committee.chair)
    first = committee.add_item(item_body(topic, 30))
    second = committee.add_item(item_body(topic, 30, after: [first]))
    _ = committee.add_item(item_body(topic, 30))

    expect refusal(chair.post("/items/{first}/withdraw", "")) == "409 is_prerequisite"
    expect moves(chair.post("/items/{second}/withdraw", "")) == ["3:->1"]
    expect chair.get("/items/{second}").text_at("status") == "withdrawn"
    expect refusal(chair.post("/items/{second}/withdraw", "")) == "409 not_open"
    expect chair.post("/items", item_body(topic, 5, after: [second]).finish()).status() == 400
  })
}

test "an item can't be changed while it awaits its minutes" {
  with_committee(committee => {
    _ = committee.add_meeting(1)
    _ = committee.add_item(item_body(committee.add_topic("Doors"), 30))
    wait(1h)
    expect refusal(committee.chair.patch("/items/1", `{"minutes":90}`)) == "409 awaiting_minutes"
    expect refusal(committee.chair.post("/items/1/withdraw", "")) == "409 awaiting_minutes"
  })
}

fn move(committee: Committee, item: Int, meeting: Int) -> Reply {
  committee.secretary.post("/items/{item}/move", json.object().put("meeting_id", meeting).finish())
}

test "an item that's moved by hand takes along what depends on it" {
  with_committee(committee => {
    for on in [2, 9] { _ = committee.add_meeting(on) }
    topic = committee.add_topic("Doors")
    first = committee.add_item(item_body(topic, 20))
    second = committee.add_item(item_body(topic, 20, after: [first]))
    other = committee.add_item(item_body(topic, 20))

    expect moves(move(committee, first, 1)) == [] and committee.agenda(1) == [other, first, second]
    expect moves(move(committee, first, 2)) == ["1:1>2", "2:1>2"]
    expect moves(move(committee, first, 1)) == ["1:2>1"]
  })
}

test "reordering an agenda doesn't hand an item's time to one that's waiting" {
  with_committee(committee => {
    (_, topic) = (committee.add_meeting(2), committee.add_topic("Doors"))
    first = committee.add_item(item_body(topic, 20))
    second = committee.add_item(item_body(topic, 30, after: [first]))
    other = committee.add_item(item_body(topic, 10))
    waiting = committee.add_item(item_body(topic, 30))

    reply = match each("by hand", "by a new prerequisite") {
      "by hand" => move(committee, first, 1)
      else => committee.secretary.patch("/items/{first}", `{"prerequisites":[3]}`)
    }

    expect moves(reply) == []
    expect committee.agenda(1) == [other, first, second] and committee.unplaced() == [waiting]
  })
}

test "a move by hand is refused for each reason, and then changes nothing" {
  with_committee(committee => {
    for on in [2, 9, 16, 23, 30] {
      _ = committee.add_meeting(on, if on == 16 { 10 } else { 60 })
    }

    topic = committee.add_topic("Doors")
    _ = committee.add_item(item_body(topic, 60))
    first = committee.add_item(item_body(topic, 20))
    item = committee.add_item(item_body(topic, 20, after: [first]).put("deadline", march(25)))
    _ = committee.nurse.post("/members/3/absences", away(20, 25))

    expect refusal(move(committee, item, 1)) == "409 prerequisite_not_earlier"
    expect refusal(move(committee, item, 3)) == "409 no_time"
    expect refusal(move(committee, item, 4)) == "409 presenter_away"
    expect refusal(move(committee, item, 5)) == "409 past_deadline"
    expect refusal(move(committee, item, 6)) == "409 not_upcoming"
    expect committee.agenda(2) == [first, item]
  })
}
