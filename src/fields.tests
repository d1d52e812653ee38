// The texts, lengths and times that a request may give.
import json
import keys
import time
import server/scenarios { Reply }
import ./scenes {
  Committee, absence_body, blamed, item_body, moves, refusal, refused_by, stored, with_business,
  with_committee,
}

with scenarios
with Keys, keys.KeyChecks = scenes.fake_keys()

test "a text is limited by its characters and not its bytes, and an item lasts a day at most" {
  with_business(meetings: [(1, 60)], items: [20], committee => {
    secretary = committee.secretary
    scenarios.wait(2h)
    for (over, added, written) in [(0, 201, 200), (1, 400, 400)] {
      topic = json.object().put("title", "é".repeat(200 + over))
      expect secretary.post("/topics", topic.finish()).status() == added

      action = json.object().put("text", "é".repeat(1000 + over)).put("owner_id", 1)
      expect secretary.post("/items/1/actions", action.finish()).status() == added

      note = "é".repeat(10_000 + over)
      draft = `{"entries":[{"item_id":1,"outcome":"finished","note":"` + note + `"}]}`
      expect secretary.put("/meetings/1/minutes", draft).status() == written

      expect secretary.post("/items", item_body(1, 1440 + over).finish()).status() == added
    }
  })
}

// ## Times, which have to be those that RFC 3339 can show

fn meeting(starts_at: Str) -> Text {
  json.object().put("starts_at", starts_at).put("minutes", 60).finish()
}

fn deadline(at: Str) -> Text { json.object().put("deadline", at).finish() }

test "an absence can't end after the year 9999" {
  with_committee(committee => {
    (nurse, path, from) = (committee.nurse, "/members/3/absences", "2040-01-01T00:00:00Z")
    expect blamed(nurse.post(path, absence_body(from, "9999-12-31T23:59:59-05:00")))
      == "400 ends_at"
    expect nurse.get("/absences").int_at("items.size") == 0

    expect nurse.post(path, absence_body(from, "9999-12-31T23:59:59Z")).status() == 201
    expect nurse.get("/absences").text_at("items.0.ends_at") == "9999-12-31T23:59:59.000Z"
  })
}

test "a deadline can't be before the year 0000" {
  with_committee(committee => {
    (secretary, topic) = (committee.secretary, committee.add_topic("Doors"))
    (too_early, earliest) = ("0000-01-01T00:00:00+01:00", "0000-01-01T00:00:00Z")
    added = secretary.post("/items", item_body(topic, 5).put("deadline", too_early).finish())
    expect blamed(added) == "400 deadline"

    id = committee.add_item(item_body(topic, 5).put("deadline", earliest))
    expect blamed(secretary.patch("/items/{id}", deadline(too_early))) == "400 deadline"
    expect secretary.patch("/items/{id}", deadline(earliest)).status() == 200
    expect secretary.get("/items/{id}").text_at("deadline") == "0000-01-01T00:00:00.000Z"
  })
}

test "a meeting can't start after the year 9999" {
  with_committee(committee => {
    added = committee.chair.post("/meetings", meeting("9999-12-31T23:30:00-01:00"))
    expect blamed(added) == "400 starts_at"
    expect committee.chair.get("/meetings").int_at("items.size") == 0
  })
}

test "a time that's out of range, and already stored, stops no request" {
  with_committee(committee => {
    (secretary, topic) = (committee.secretary, committee.add_topic("Doors"))
    for _ in 0..2 { _ = committee.add_item(item_body(topic, 5)) }
    expect refused_by("update item set deadline = '10000-01-02Z' where id = 1") is none
    expect refused_by("update item set deadline = '0002-12-31Z BC' where id = 2") is none
    expect refused_by("insert into meeting (starts_at, minutes) values ('10000-01-01Z', 60)")
      is none
    expect refused_by("insert into absence values (9, 2, '0002-12-31Z BC', '10000-01-02Z')") is none

    expect moves(secretary.patch("/items/1", `{"title":"Renamed"}`)) == ["1:->1"]
    expect moves(secretary.patch("/items/2", `{"minutes":10}`)) == []
    expect secretary.get("/items/1").text_at("deadline") == "+010000-01-02T00:00:00.000Z"
    expect secretary.get("/items/2").text_at("deadline") == "-000001-12-31T00:00:00.000Z"
    for path in ["/meetings", "/meetings/1", "/unplaced", "/absences", "/topics/1/history"] {
      expect secretary.get(path).status() == 200
    }

    // It can be replaced or cleared, but not given again.
    expect blamed(secretary.patch("/items/1", deadline("+010000-01-02T00:00:00.000Z")))
      == "400 deadline"
    expect moves(secretary.patch("/items/1", deadline("2040-01-01T00:00:00Z"))) == ["1:1>-"]
    expect moves(secretary.patch("/items/2", `{"deadline":null}`)) == ["2:->1"]
    expect moves(secretary.patch("/meetings/1", `{"minutes":90}`)) == []
    expect moves(secretary.post("/meetings/1/cancel", "")) == ["2:1>-"]
    expect secretary.delete("/members/2/absences/9").status() == 200
  })
}

// ## Any time near either end

type MinutesIn = Int where 0 <= it <= 90
type Offset = Int where -90 <= it <= 90  // In minutes.

// A local time that's `minutes_in` from the first minute of 0000, or from the last of 9999.
data NearEnd { is_late: Bool, minutes_in: MinutesIn, is_end_of_minute: Bool, offset: Offset }

fn clock(minutes: Int) -> Text { "{(minutes / 60).zero_pad(2)}:{(minutes % 60).zero_pad(2)}" }

fn NearEnd.minute_of_day(self) -> Int {
  if @is_late { 1439 - @minutes_in } else { @minutes_in }
}

fn NearEnd.written(self) -> Text {
  date = if @is_late { "9999-12-31" } else { "0000-01-01" }
  seconds = if @is_end_of_minute { "59.999999" } else { "00" }
  sign = if @offset < 0 { "-" } else { "+" }
  "{date}T{clock(@minute_of_day())}:{seconds}{sign}{clock(@offset.abs())}"
}

fn NearEnd.is_in_range(self) -> Bool {
  in_utc = @minute_of_day() - @offset
  if @is_late { in_utc < 1440 } else { in_utc >= 0 }
}

// Each place where a request gives a time, and where the time is then shown.
table Use       | field: Str  | path: Str   | shown_at: Str {
  new_item      | "deadline"  | "/items/2"  | "deadline"
  edited_item   | "deadline"  | "/items/1"  | "deadline"
  meeting_start | "starts_at" | "/meetings" | "items.0.starts_at"
  absence_start | "starts_at" | "/absences" | "items.0.starts_at"
  absence_end   | "ends_at"   | "/absences" | "items.0.ends_at"
}

const last_time: Str = "9999-12-31T23:59:59.999999Z"

fn Use.send(self, committee: Committee, at: Str) -> Reply {
  chair = committee.chair
  match self {
    :new_item => chair.post("/items", item_body(1, 5).put("deadline", at).finish())
    :edited_item => chair.patch("/items/1", deadline(at))
    :meeting_start => chair.post("/meetings", meeting(at))
    :absence_start => chair.post("/members/2/absences", absence_body(at, last_time))
    :absence_end => chair.post("/members/2/absences", absence_body("2040-01-01T00:00:00Z", at))
  }
}

fn check_use(use: Use, near: NearEnd) {
  with_committee(committee => {
    _ = committee.add_item(item_body(committee.add_topic("Doors"), 5))
    before = stored()
    reply = use.send(committee, near.written())
    if not near.is_in_range() {
      expect blamed(reply) == "400 {use.field}" and stored() == before
      return
    }

    // Unlike a Moment's JSON, time.parse takes only RFC 3339.
    given = time.parse(near.written()) else panic("it's in range")
    if use is :meeting_start and not near.is_late {
      expect refusal(reply) == "409 not_upcoming"
    } else if (use is :absence_end and not near.is_late)
        or (use is :absence_start and given == time.parse(last_time)) {
      expect blamed(reply) == "400 ends_at"  // It's over, or would end as it starts.
    } else {
      expect reply.status() == if use is :edited_item { 200 } else { 201 }
      expect time.parse(committee.nurse.get(use.path).text_at(use.shown_at)) == given
    }
  })
}

test "a time is shown in RFC 3339 if it's in range, and is otherwise refused" (
  use: Use,
  near: NearEnd,
) {
  set_time_limit(5m)
  check_use(use, near)
}

test "the range ends at the very first and last microsecond, in every field" {
  (is_late, is_end_of_minute, offset) =
    each((false, false, 0), (false, true, 1), (true, true, 0), (true, false, -1))
  check_use(each(Use.all), NearEnd { is_late, minutes_in: 0, is_end_of_minute, offset })
}

test "a leap second or a longer year doesn't get a time past the end" {
  with_committee(committee => {
    _ = committee.add_item(item_body(committee.add_topic("Doors"), 5))
    for use in Use.all {
      for at in ["9999-12-31T23:59:60Z", "+010000-01-01T00:00:00Z", "-000001-12-31T23:00:00Z"] {
        expect blamed(use.send(committee, at)) == "400 {use.field}"
      }
    }
  })
}
