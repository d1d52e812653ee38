// The routes for minutes. An entry keeps its own copy of the titles, names and papers that it
// mentions, so nothing that happens to those later can alter it.
part agreed_actions

import error
import format { Flat }
import json { Json }
import sql { Row }
import server/db { Tx }
import server/http { Created }
import server/row
import server/verbs { Verbs }
import ./access { Chair, Member, Secretary }
import ./actions { Assignment, NewAction }
import ./fields { ItemId, MeetingId, MemberId, TopicId }
import ./history
import ./items
import ./meetings
import ./papers
import ./plan_store { Move }
import ./writes { NoBody }

pub fn add_routes(edit router: http.Router<Text>) {
  router.query("GET /meetings/:id/minutes", show_minutes)
  router.change("POST /meetings/:id/minutes/items/:item_id/actions", add_agreed_action)
  router.change("DELETE /meetings/:id/minutes/actions/:action_id", remove_agreed_action)
  router.change("POST /meetings/:id/minutes/approve", approve)
  router.with(http.Options { max_body: 2_000_000 }, group => {
    group.change("PUT /meetings/:id/minutes", write_minutes)
  })
}

pub type Outcome = finished | carried_over | not_reached
pub Outcome is Json, Row

// ## Reading

data CitedPaper { title: Text, url: Text }
CitedPaper is Json { is_saved = true }

// An item as it stood when the minutes were first written.
data Subject is Json, Row {
  item_id: ItemId,
  title: Text,
  topic_id: TopicId,
  topic_title: Text,
  presenter_id: MemberId,
  presenter_name: Text,
}

data EntryRow is Row {
  meeting_id: MeetingId,
  position: Int,
  subject: Subject,
  papers: json.AsText<List<CitedPaper>>,
  outcome: Outcome,
  note: Text,
}

data Entry is Json {
  subject: Flat<Subject>,
  papers: List<CitedPaper>,
  outcome: Outcome,
  note: Text,
  actions: List<AgreedAction>,
}

data Heading is Row {
  meeting_id: MeetingId,
  starts_at: Moment,
  revision: Int,
  notes: Text,
  approved_by: MemberId?,
  approved_at: Moment?,
}

Heading is Json { writes_null = true }

data Document is Json { heading: Flat<Heading>, entries: List<Entry> }

fn find_heading(edit tx: Tx, id: MeetingId) -> Heading? {
  tx.one<Heading>("select * from {access.minutes()} where meeting_id = {id}")
}

fn entries_of(edit tx: Tx, id: MeetingId) -> List<EntryRow> {
  tx.all<EntryRow>("select * from {access.entries()} where meeting_id = {id} order by position")
}

fn show_minutes(_: Member, edit tx: Tx, id: MeetingId) -> Document {
  heading = error.found(find_heading(edit tx, id))
  agreed = tx.all<AgreedAction>("select * from {agreed_at(id)} order by id")
    .group_by(action => action.item_id)
  entries = entries_of(edit tx, id).map(row => Entry {
    subject: Flat(row.subject),
    papers: row.papers.value,
    outcome: row.outcome,
    note: row.note,
    actions: agreed.get(row.subject.item_id) else [],
  })

  Document { heading: Flat(heading), entries }
}

// ## Writing

type Note = Text where it.char_count() <= 10_000, "can have 10,000 characters at most"

data DraftEntry is Json { item_id: ItemId, outcome: Outcome, note: Note = "" }
data Draft is Json { notes: Note = "", entries: List<DraftEntry> }
data Written is Json { revision: Int, moves: List<Move> }

// The first call makes the draft, and later ones correct it.
fn write_minutes(secretary: Secretary, edit tx: Tx, id: MeetingId, draft: Draft) -> Written {
  claim if succeeds { plan_store.ends_by_refiling(result.moves) }

  revision = if find_heading(edit tx, id) is some(heading) {
    next = revise(secretary, edit tx, heading)
    correct(secretary, edit tx, heading, draft)
    next
  } else {
    write_first(secretary, edit tx, id, draft)
    1
  }

  Written { revision, moves: plan_store.refile(edit tx, :minutes_written) }
}

// This ends the meeting's hold on its items, so refiling then takes those that weren't finished.
fn write_first(secretary: Secretary, edit tx: Tx, id: MeetingId, draft: Draft) {
  meeting = meetings.mark_held(secretary.officer, edit tx, id)
  agenda = tx.all<Subject>("""
    select item.id as item_id, item.title, item.topic_id, topic.title as topic_title,
      item.presenter_id, member.name as presenter_name
    from {access.items()}
    join {access.topics()} on topic.id = item.topic_id
    join {access.members()} on member.id = item.presenter_id
    where item.meeting_id = {id} order by item.position
    """)
  ids = agenda.map(subject => subject.item_id)
  drafted = in_agenda_order(draft, ids)
  papers_by_item = papers.of_items(edit tx, ids)

  tx.execute("""
    insert into {secretary.minutes()} (meeting_id, starts_at, notes)
    values ({id}, {meeting.starts_at}, {draft.notes})
    """)
  for position, subject in agenda {
    DraftEntry { item_id, outcome, note } = drafted[position]
    cited = (papers_by_item.get(item_id) else []).map(paper => CitedPaper {
      title: paper.title,
      url: paper.url,
    })

    row = EntryRow { meeting_id: id, position, subject, papers: json.AsText(cited), outcome, note }
    tx.insert(secretary.entries(), row)
    history.record_outcome(edit tx, id, item_id, subject.topic_id, outcome)
    if outcome is :finished {
      items.set_state(secretary.officer, edit tx, item_id, :finished)
    }
  }
}

// Every change to a draft begins here. Returns its new revision.
fn revise(secretary: Secretary, edit tx: Tx, heading: Heading) -> Int {
  heading.check_is_draft()
  revision = heading.revision + 1
  tx.must_change(
    "update {secretary.minutes()} set revision = {revision} where meeting_id = {heading.meeting_id}"
  )
  revision
}

fn correct(secretary: Secretary, edit tx: Tx, heading: Heading, draft: Draft) {
  id = heading.meeting_id
  rows = entries_of(edit tx, id)
  drafted = in_agenda_order(draft, rows.map(row => row.subject.item_id))
  tx.must_change("update {secretary.minutes()} set notes = {draft.notes} where meeting_id = {id}")
  for position, row in rows {
    DraftEntry { item_id, outcome, note } = drafted[position]
    tx.must_change("""
      update {secretary.entries()} set outcome = {outcome}, note = {note}
      where meeting_id = {id} and item_id = {item_id}
      """)
    if outcome != row.outcome {
      history.record_outcome(edit tx, id, item_id, row.subject.topic_id, outcome)
    }

    if outcome is :finished and row.outcome is not :finished {
      check_untouched_since(edit tx, item_id, heading.starts_at)
      items.set_state(secretary.officer, edit tx, item_id, :finished)
    } else if outcome is not :finished and row.outcome is :finished {
      items.set_state(secretary.officer, edit tx, item_id, :open)
    }
  }

  items.check_quota(edit tx)
}

// It's too late to say that an item was finished, once it's been withdrawn or has come up again.
fn check_untouched_since(edit tx: Tx, id: ItemId, since: Moment) {
  later = tx.one<MeetingId>("""
    select meeting_id from {access.entries()} join {access.minutes()} using (meeting_id)
    where item_id = {id} and starts_at > {since} limit 1
    """)
  if later is not none
      or items.find_state(edit tx, id) is not :open
      or items.awaits_minutes(edit tx, id) {
    fail error.conflict(
      "an item has since been withdrawn, or has come up again",
      code: "item_moved_on",
    )
  }
}

// Fails unless the draft has exactly one entry for each item, so that none is passed over.
fn in_agenda_order(draft: Draft, agenda: [ItemId]) -> List<DraftEntry> {
  found = agenda.filter_map(id => draft.entries.first_where(entry => entry.item_id == id))
  if found.size != agenda.size or draft.entries.size != agenda.size {
    reason = error.bad_request(
      "each item on the agenda needs exactly one entry, and no other may have one"
    )
    fail error.with_field(reason, "entries")
  }

  found
}

// ## Approving

fn Heading.check_is_draft(self) {
  if @approved_at is not none {
    fail error.conflict("the minutes have been approved", code: "approved")
  }
}

// The chair names the revision that they read, and so can't approve a correction unseen.
data Approval is Json { revision: Int }

fn approve(chair: Chair, edit tx: Tx, id: MeetingId, approval: Approval) {
  heading = error.found(find_heading(edit tx, id))
  heading.check_is_draft()
  if approval.revision != heading.revision {
    fail error.conflict("that isn't the draft's latest revision", code: "stale_revision")
  }

  tx.must_change(chair.approval(id))
}
