import keys
import server/scenarios { wait }
import ./scenes { item_body, minutes_body, moves, refusal, with_committee }

with scenarios
with Keys, keys.KeyChecks = scenes.fake_keys()

test "officers add and rename topics" {
  with_committee(committee => {
    id = committee.add_topic("Doors")
    expect committee.chair.patch("/topics/{id}", `{"title":"Door closers"}`).status() == 204
    expect committee.chair.patch("/topics/99", `{"title":"Bins"}`).status() == 404
    expect committee.nurse.post("/topics", `{"title":"Bins"}`).status() == 403
    expect committee.nurse.get("/topics").text_at("items.0.title") == "Door closers"
  })
}

test "merging topics joins their business, and leaves approved minutes alone" {
  with_committee(committee => {
    for on in [1, 9, 16] { _ = committee.add_meeting(on) }
    (doors, noise) = (committee.add_topic("Doors"), committee.add_topic("Noise at night"))
    (secretary, chair) = (committee.secretary, committee.chair)
    for topic in [doors, noise] { _ = committee.add_item(item_body(topic, 20)) }
    _ = chair.post("/items/2/move", `{"meeting_id":3}`)
    wait(2h)
    _ = secretary.put("/meetings/1/minutes", minutes_body([(1, "carried_over")]))
    _ = secretary.post("/meetings/1/minutes/items/1/actions", `{"text":"Ask","owner_id":3}`)
    expect chair.post("/meetings/1/minutes/approve", `{"revision":2}`).status() == 204
    approved = chair.get("/meetings/1/minutes")

    expect moves(secretary.post("/topics/{doors}/merge", `{"into":2}`)) == ["1:2>3"]
    joint = chair.get("/meetings/3")
    expect joint.text_at("agenda.0.topic_title") == "Noise at night"
    expect joint.text_at("agenda.0.open_actions.0.text") == "Ask"
    expect approved.text_at("entries.0.topic_title") == "Doors"
    expect chair.get("/meetings/1/minutes").body == approved.body
  })
}

test "a merged topic's id leads to the topic that has its business now" {
  with_committee(committee => {
    for title in ["Doors", "Bins", "Noise"] { _ = committee.add_topic(title) }
    chair = committee.chair
    expect chair.post("/topics/1/merge", `{"into":1}`).status() == 400
    expect chair.post("/topics/1/merge", `{"into":9}`).status() == 404
    expect chair.post("/topics/1/merge", `{"into":2}`).status() == 200
    expect refusal(chair.post("/topics/2/merge", `{"into":1}`)) == "409 merged"
    expect refusal(chair.patch("/topics/1", `{"title":"Gates"}`)) == "409 merged"
    expect chair.post("/topics/2/merge", `{"into":3}`).status() == 200

    _ = committee.add_item(item_body(1, 5))
    expect chair.get("/topics").int_at("items.0.merged_into") == 3
    expect chair.get("/topics/1/items").int_at("items.0.topic_id") == 3
  })
}
