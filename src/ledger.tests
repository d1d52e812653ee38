// Works out from the plain model what each reply's `moves` and each topic's history have to say.
// It also reads a history from the server, for any test.
import json { Json }
import server/scenarios { TestClient }
import ./model { Model }

pub data Move is Json { item_id: Int, from_meeting_id: Int?, to_meeting_id: Int? }

// An item that's finished or withdrawn hasn't moved, and has an event of its own.
pub fn moves_between(before: Model, after: Model) -> List<Move> {
  after.unfinished()
    .map(id => Move {
      item_id: id,
      from_meeting_id: before.place_of(id),
      to_meeting_id: after.place_of(id),
    })
    .filter(move => move.from_meeting_id != move.to_meeting_id)
}

pub data Event is Json {
  kind: Text,
  topic_id: Int,
  topic_title: Text? = none,
  merged_into: Int? = none,
  item_id: Int? = none,
  from_meeting_id: Int? = none,
  meeting_id: Int? = none,
  cause: Text? = none,
  outcome: Text? = none,
  is_approved: Bool? = none,
  item_title: Text? = none,
  note: Text? = none,
}

// The model keeps neither an item's title nor a note.
pub fn Event.as_modeled(self) -> Event { Event { ..copy self, item_title: none, note: none } }

fn about(model: Model, item_id: Int, kind: Str, meeting_id: Int? = none) -> Event {
  Event { kind, topic_id: model.items[item_id].topic_id, item_id, meeting_id }
}

// What one request adds to the history: what it did itself, and then the moves that followed.
pub fn events_between(before: Model, after: Model, cause: Str?) -> List<Event> {
  var events = List<Event>()
  for id, item in after.items {
    was = before.items.get(id)?.state
    if was is none { events.push(about(after, id, "added")) }
    if was == :open and item.state is :withdrawn { events.push(about(after, id, "withdrawn")) }
  }

  for meeting_id, minutes in after.minutes {
    for id in minutes.items {
      outcome = minutes.outcome(id)
      if before.minutes.get(meeting_id) is some(draft) and draft.outcome(id) == outcome { continue }
      (topic_id, topic_title) = minutes.topics[id]
      events.push(Event {
        kind: "minuted",
        topic_id,
        topic_title,
        item_id: id,
        meeting_id,
        outcome,
      })
    }
  }

  for topic_id, survivor in after.survivors {
    if before.survivors[topic_id] == topic_id and survivor != topic_id {
      events.push(Event { kind: "merged", topic_id, merged_into: survivor })
    }
  }

  for Move { item_id, from_meeting_id, to_meeting_id } in moves_between(before, after) {
    kind = match (from_meeting_id, to_meeting_id) {
      (none, _) => "placed"
      (_, none) => "unplaced"
      else => "moved"
    }

    events.push(Event { ..about(after, item_id, kind, to_meeting_id), from_meeting_id, cause })
  }

  events
}

// Adds the two things that may change after an event: its topic's title, unless minutes gave it
// one, and whether it's what was approved.
pub fn as_shown(events: [Event], model: Model) -> List<Event> {
  var shown = copy events
  for at, edit event in shown {
    if event.kind == "minuted" and event.meeting_id is some(meeting_id) {
      is_corrected = events[at + 1..].any(later => {
        later.kind == "minuted"
          and later.item_id == event.item_id
          and later.meeting_id == meeting_id
      })

      event.is_approved = model.minutes[meeting_id].is_approved and not is_corrected
    } else {
      event.topic_title = model.titles[event.topic_id]
    }
  }

  shown
}

data Page is Json { items: List<Event>, next: Text? }

// The pages are short, so that most histories have several.
pub fn read_history(reader: TestClient, topic_id: Int) -> List<Event> {
  var events = List<Event>(), after: Text = ""
  loop {
    page = json.decode<Page>(reader.get("/topics/{topic_id}/history?limit=10&after={after}").body)
    events += page.items
    after = page.next else return events
  }
}
