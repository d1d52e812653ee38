import keys
import server/scenarios { day, wait }
import ./scenes { item_body, march, with_committee }

with scenarios
with Keys, keys.KeyChecks = scenes.fake_keys()

test "an agenda shows its items in order, with their topics and presenters" {
  with_committee(committee => {
    (meeting, topic) = (committee.add_meeting(2), committee.add_topic("Doors"))
    first = committee.add_item(item_body(topic, 20))
    second = committee.add_item(item_body(topic, 15, after: [first]))
    expect committee.agenda(meeting) == [first, second]

    shown = committee.nurse.get("/meetings/{meeting}")
    expect shown.int_at("booked_minutes") == 35
    expect shown.text_at("agenda.1.topic_title") == "Doors"
    expect shown.text_at("agenda.1.presenter_name") == "Nia"
    expect shown.json_at("agenda.1.prerequisites") == "[{first}]"
    expect shown.text_at("agenda.1.status") == "scheduled"
    expect committee.nurse.get("/items/{second}").body == shown.json_at("agenda.1")
    expect committee.nurse.get("/topics/{topic}/items").json_at("items") == shown.json_at("agenda")
    for path in ["/meetings/9", "/items/9", "/topics/9/items"] {
      expect committee.nurse.get(path).status() == 404
    }
  })
}

test "the chair sees what keeps an item from each meeting" {
  with_committee(committee => {
    for (on, minutes) in [(2, 30), (9, 30), (16, 60)] { _ = committee.add_meeting(on, minutes) }
    topic = committee.add_topic("Doors")
    long = committee.add_item(item_body(topic, 45).put("deadline", march(9)))
    _ = committee.add_item(item_body(topic, 5, after: [long]))
    _ = committee.add_item(item_body(topic, 5).put("deadline", "0001-01-01T00:00:00Z"))

    list = committee.chair.get("/unplaced")
    expect list.json_at("items.0.obstacles")
      == `[{"reason":"no_time","meeting_ids":[1,2]},{"reason":"past_deadline","meeting_ids":[3]}]`
    expect list.text_at("items.1.obstacles.0.reason") == "prerequisite_not_earlier"
    expect list.json_at("items.0.is_overdue") == "false"
    expect list.json_at("items.2.is_overdue") == "true"
  })
}

test "an item is on the unplaced list from the moment that its meeting begins" {
  with_committee(committee => {
    _ = committee.add_meeting(1)
    item = committee.add_item(item_body(committee.add_topic("Doors"), 20))
    wait(55m)
    expect committee.unplaced() == []
    wait(5m)
    expect committee.unplaced() == [item]
    expect committee.nurse.get("/items/{item}").text_at("status") == "awaiting_minutes"
  })
}
