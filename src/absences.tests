import keys
import server/scenarios
import ./scenes { away, item_body, moves, with_committee }

with scenarios
with Keys, keys.KeyChecks = scenes.fake_keys()

test "an item follows its presenter's absences" {
  with_committee(committee => {
    for on in [2, 9] { _ = committee.add_meeting(on) }
    topic = committee.add_topic("Doors")
    _ = committee.add_item(item_body(topic, 10))
    _ = committee.add_item(item_body(topic, 10, presenter: 2))

    expect moves(committee.nurse.post("/members/3/absences", away(1, 9))) == ["1:1>2"]
    expect moves(committee.secretary.post("/members/3/absences", away(8, 20))) == ["1:2>-"]
    expect committee.agenda(committee.add_meeting(16)) == []
    expect committee.chair.get("/unplaced").text_at("items.0.obstacles.0.reason")
      == "presenter_away"
    expect committee.chair.get("/absences").int_at("items.size") == 2
    expect moves(committee.nurse.delete("/members/3/absences/2")) == ["1:->2"]
  })
}

test "a member changes only their own absences" {
  with_committee(committee => {
    id = committee.chair.post("/members/2/absences", away(1, 9)).int_at("id")
    expect committee.nurse.post("/members/2/absences", away(1, 9)).status() == 403
    expect committee.nurse.delete("/members/2/absences/{id}").status() == 403
    expect committee.nurse.delete("/members/3/absences/{id}").status() == 404
    expect committee.chair.post("/members/9/absences", away(1, 9)).status() == 404
    expect committee.nurse.post("/members/3/absences", away(9, 9)).status() == 400
  })
}
