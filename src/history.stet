// Each topic's history across all meetings. Events are only ever added, in the same transaction as
// what they describe.
import error
import json { Json }
import sql { Row }
import server/db { Page, Tx }
import server/http
import server/verbs { Verbs }
import ./access { Member }
import ./fields { ItemId, MeetingId, Paging, TopicId }
import ./minutes { Outcome }
import ./plan_store { Move }
import ./topics

pub fn add_routes(edit router: http.Router<Text>) {
  router.query("GET /topics/:id/history", show_history)
}

pub type Kind = added | placed | moved | unplaced | minuted | withdrawn | merged
pub Kind is Json, Row

// The request that set off a move, which may have been about some other item.
pub type Cause =
  | meeting_added
  | meeting_canceled
  | meetings_combined
  | length_changed
  | absences_changed
  | item_added
  | item_edited
  | item_moved
  | item_withdrawn
  | minutes_written
  | topics_merged
  | room_made

pub Cause is Json, Row

// ## Recording

pub fn record(edit tx: Tx, kind: Kind, item_id: ItemId) {
  tx.execute("""
    insert into {access.events_to_add()} (kind, topic_id, item_id)
    values ({kind}, (select topic_id from {access.items()} where id = {item_id}), {item_id})
    """)
}

// `topic_id` is the one that the minutes give, even if that has since been merged.
pub fn record_outcome(
  edit tx: Tx,
  meeting_id: MeetingId,
  item_id: ItemId,
  topic_id: TopicId,
  outcome: Outcome,
) {
  tx.execute("""
    insert into {access.events_to_add()} (kind, topic_id, item_id, meeting_id, outcome)
    values ('minuted', {topic_id}, {item_id}, {meeting_id}, {outcome})
    """)
}

pub fn record_move(edit tx: Tx, move: Move, cause: Cause) {
  Move { item_id, from_meeting_id, to_meeting_id } = move
  kind: Kind = if from_meeting_id is none {
    :placed
  } else if to_meeting_id is none {
    :unplaced
  } else {
    :moved
  }

  tx.execute("""
    insert into {access.events_to_add()} (kind, topic_id, item_id, from_meeting_id, meeting_id, cause)
    values ({kind}, (select topic_id from {access.items()} where id = {item_id}), {item_id},
      {from_meeting_id}, {to_meeting_id}, {cause})
    """)
}

pub fn record_merge(edit tx: Tx, id: TopicId, into: TopicId) {
  tx.execute("""
    insert into {access.events_to_add()} (kind, topic_id, merged_into) values ('merged', {id}, {into})
    """)
}

// ## Reading

// A field that doesn't apply to the kind is left out.
data Event is Json, Row {
  id: Int,
  at: Moment,
  kind: Kind,
  topic_id: TopicId,  // The item's topic at the time, or the one that its minutes give.
  topic_title: Text,
  merged_into: TopicId?,
  item_id: ItemId?,
  item_title: Text?,
  from_meeting_id: MeetingId?,
  meeting_id: MeetingId?,
  meeting_starts_at: Moment?,
  cause: Cause?,
  outcome: Outcome?,   // As it was recorded.
  note: Text?,         // As the minutes have it now.
  is_approved: Bool?,  // False if a correction has replaced the outcome.
}

// This takes in every topic that has been merged with this one.
fn show_history(_: Member, edit tx: Tx, id: TopicId, paging: Paging) -> Page<Event> {
  survivor = error.found(topics.survivor_of(edit tx, id))
  events: sql.Rows<Event> = """
    select event.*, coalesce(entry.topic_title, topic.title) as topic_title,
      coalesce(entry.title, item.title) as item_title, meeting.starts_at as meeting_starts_at,
      entry.note, (
        select approved_at is not null and not exists (
          select 1 from {access.events()} later
          where later.kind = 'minuted' and later.meeting_id = event.meeting_id
            and later.item_id = event.item_id and later.id > event.id)
        from {access.minutes()} where meeting_id = entry.meeting_id
      ) as is_approved
    from {access.events()}
    join {access.topics()} on topic.id = event.topic_id
    left join {access.items()} on item.id = event.item_id
    left join {access.meetings()} on meeting.id = event.meeting_id
    left join {access.entries()} on event.kind = 'minuted'
      and entry.meeting_id = event.meeting_id and entry.item_id = event.item_id
    where topic.id = {survivor} or topic.merged_into = {survivor}
    """
  tx.page<Event>(events, "id", paging.page())
}
