import keys
import server/scenarios
import ./scenes { item_body, march, moves, with_committee }

with scenarios
with Keys, keys.KeyChecks = scenes.fake_keys()

test "a new item goes to the first meeting that can take it, or waits for one" {
  with_committee(committee => {
    (_, _, topic) =
      (committee.add_meeting(2), committee.add_meeting(9), committee.add_topic("Doors"))
    secretary = committee.secretary
    expect moves(secretary.post("/items", item_body(topic, 40).finish())) == ["1:->1"]
    expect moves(secretary.post("/items", item_body(topic, 40).finish())) == ["2:->2"]
    expect moves(secretary.post("/items", item_body(topic, 5, after: [2, 2]).finish())) == ["3:->2"]
    expect moves(secretary.post("/items", item_body(topic, 40).finish())) == []
    urgent = item_body(topic, 30).put("deadline", march(10))
    expect moves(secretary.post("/items", urgent.finish())) == []

    added = secretary.post("/meetings", `{"starts_at":"2027-03-16T10:00:00Z","minutes":90}`)
    expect moves(added) == ["4:->3"]
  })
}

test "an item names a real topic, presenter and prerequisites" {
  with_committee(committee => {
    topic = committee.add_topic("Doors")
    for (field, body) in [
      ("prerequisites", item_body(topic, 5, after: [1]).finish()),  // The id that it would get.
      ("prerequisites", item_body(topic, 5, after: [99]).finish()),
      ("topic_id", item_body(99, 5).finish()),
      ("presenter_id", item_body(topic, 5, presenter: 99).finish()),
      ("minutes", item_body(topic, 0).finish()),
    ] {
      reply = committee.secretary.post("/items", body)
      expect reply.status() == 400 and reply.text_at("field") == field
    }

    expect committee.nurse.post("/items", item_body(topic, 5).finish()).status() == 403
  })
}
