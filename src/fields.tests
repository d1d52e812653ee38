// The times that a request may give, which are those that can be shown in RFC 3339.
import json
import keys
import server/scenarios { Reply }
import ./scenes { Committee, item_body, with_committee }

with scenarios
with Keys, keys.KeyChecks = scenes.fake_keys()

fn absence(starts_at: Str, ends_at: Str) -> Text {
  json.object().put("starts_at", starts_at).put("ends_at", ends_at).finish()
}

fn meeting(starts_at: Str) -> Text {
  json.object().put("starts_at", starts_at).put("minutes", 60).finish()
}

fn deadline(at: Str) -> Text { json.object().put("deadline", at).finish() }

// The reply's status, and the field that it blames.
fn blamed(reply: Reply) -> Text { "{reply.status()} {reply.text_at("field")}" }

test "an absence can't end after the year 9999" {
  with_committee(committee => {
    (nurse, path, from) = (committee.nurse, "/members/3/absences", "2040-01-01T00:00:00Z")
    expect blamed(nurse.post(path, absence(from, "9999-12-31T23:59:59-05:00"))) == "400 ends_at"
    expect nurse.get("/absences").int_at("items.size") == 0

    expect nurse.post(path, absence(from, "9999-12-31T23:59:59Z")).status() == 201
    expect nurse.get("/absences").text_at("items.0.ends_at") == "9999-12-31T23:59:59.000Z"
  })
}

test "a deadline can't be before the year 0000" {
  with_committee(committee => {
    (secretary, topic) = (committee.secretary, committee.add_topic("Doors"))
    (too_early, earliest) = ("0000-01-01T00:00:00+01:00", "0000-01-01T00:00:00Z")
    added = secretary.post("/items", item_body(topic, 5).put("deadline", too_early).finish())
    expect blamed(added) == "400 deadline"

    id = committee.add_item(item_body(topic, 5).put("deadline", earliest))
    expect blamed(secretary.patch("/items/{id}", deadline(too_early))) == "400 deadline"
    expect secretary.patch("/items/{id}", deadline(earliest)).status() == 200
    expect secretary.get("/items/{id}").text_at("deadline") == "0000-01-01T00:00:00.000Z"
  })
}

test "a meeting can't start after the year 9999" {
  with_committee(committee => {
    added = committee.chair.post("/meetings", meeting("9999-12-31T23:30:00-01:00"))
    expect blamed(added) == "400 starts_at"
    expect committee.chair.get("/meetings").int_at("items.size") == 0
  })
}
