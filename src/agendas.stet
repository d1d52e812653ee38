// The routes that show where the business is: an agenda, the unplaced list, or one item.
import error
import format { Flat }
import json { Json }
import sql { Row }
import server/db { Page, Tx }
import server/http
import server/verbs { Verbs }
import ./access { Member }
import ./actions { Action }
import ./fields { ItemId, MeetingId, MemberId, Minutes, Paging, TopicId }
import ./items
import ./meetings
import ./papers { Paper }
import ./plan { Obstacle, Plan }
import ./plan_store
import ./topics

pub fn add_routes(edit router: http.Router<Text>) {
  router.query("GET /meetings/:id", show_meeting)
  router.query("GET /unplaced", show_unplaced)
  router.query("GET /items/:id", show_item)
  router.query("GET /topics/:id/items", list_topic_items)
}

// ## Items

data Details is Row {
  id: ItemId,
  title: Text,
  topic_id: TopicId,
  topic_title: Text,
  minutes: Minutes,
  presenter_id: MemberId,
  presenter_name: Text,
  deadline: Moment?,
  prerequisites: List<ItemId>,
  meeting_id: MeetingId?,
}

Details is Json { writes_null = true }

data ItemRow is Row { details: Details, state: items.State }

type Status = scheduled | unplaced | awaiting_minutes | finished | withdrawn

data ItemView is Json {
  details: Flat<Details>,
  status: Status,
  papers: List<Paper>,
  open_actions: List<Action>,
}

// Returns those of the items that exist, in the order given.
fn item_views(edit tx: Tx, plan: Plan, ids: [ItemId]) -> List<ItemView> {
  rows = tx.all<ItemRow>("""
    select item.*, topic.title as topic_title, member.name as presenter_name, array(
      select first_id from {access.prerequisites()} where item_id = item.id order by first_id
    ) as prerequisites
    from {access.items()}
    join {access.topics()} on topic.id = item.topic_id
    join {access.members()} on member.id = item.presenter_id
    where item.id = any({ids}) order by array_position({ids}::bigint[], item.id)
    """)
  papers_by_item = papers.of_items(edit tx, ids)
  actions_by_item = actions.open_of_items(edit tx, ids)
  rows.map(row => ItemView {
    details: Flat(row.details),
    status: status_of(row, plan),
    papers: papers_by_item.get(row.details.id) else [],
    open_actions: actions_by_item.get(row.details.id) else [],
  })
}

fn status_of(row: ItemRow, plan: Plan) -> Status {
  match row.state {
    :finished => :finished
    :withdrawn => :withdrawn
    :open if row.details.meeting_id is none => :unplaced
    :open if plan.awaits_minutes(plan.items[row.details.id]) => :awaiting_minutes
    :open => :scheduled
  }
}

fn show_item(_: Member, edit tx: Tx, id: ItemId) -> ItemView {
  plan = plan_store.load(edit tx)
  error.found(item_views(edit tx, plan, [id]).first())
}

data Listed is Row { id: ItemId }

fn list_topic_items(_: Member, edit tx: Tx, id: TopicId, paging: Paging) -> Page<ItemView> {
  topic_id = error.found(topics.survivor_of(edit tx, id))
  page = tx.page<Listed>(access.items().where("topic_id = {topic_id}"), "id", paging.page())
  plan = plan_store.load(edit tx)
  Page { items: item_views(edit tx, plan, page.items.map(item => item.id)), next: page.next }
}

// ## Agendas

data MeetingView is Json {
  summary: Flat<meetings.Summary>,
  booked_minutes: Int,
  matters_arising: List<Action>,
  agenda: List<ItemView>,
}

fn show_meeting(_: Member, edit tx: Tx, id: MeetingId) -> MeetingView {
  summary = meetings.find(edit tx, id)
  plan = plan_store.load(edit tx)
  MeetingView {
    summary: Flat(summary),
    booked_minutes: plan.booked_minutes(id),
    matters_arising: if plan.next_meeting() == id { actions.matters_arising(edit tx) } else { [] },
    agenda: item_views(edit tx, plan, plan.agenda(id)),
  }
}

// ## The unplaced list

data Blocked is Json { reason: Obstacle, meeting_ids: List<MeetingId> }

data UnplacedItem is Json {
  item: Flat<ItemView>,
  is_overdue: Bool,
  obstacles: List<Blocked> = [],
  // Earlier meetings, which refiling doesn't choose by itself.
  could_move_to: List<MeetingId> = [],
}

data Unplaced is Json { items: List<UnplacedItem>, matters_arising: List<Action> }

fn show_unplaced(_: Member, edit tx: Tx) -> Unplaced {
  plan = plan_store.load(edit tx)
  calendar = plan.calendar()
  Unplaced {
    items: item_views(edit tx, plan, plan.unplaced()).map(view => explain(plan, calendar, view)),
    matters_arising: if plan.next_meeting() is none {
      actions.matters_arising(edit tx)
    } else {
      []
    },
  }
}

// Says what keeps the item from each future meeting.
fn explain(plan: Plan, calendar: [MeetingId], view: ItemView) -> UnplacedItem {
  needs = plan.items[view.details.value.id].needs
  is_overdue = needs.deadline is some(deadline) and deadline < plan.now
  var entry = UnplacedItem { item: Flat(view), is_overdue }
  if view.status is :awaiting_minutes { return entry }

  var blocked = Map<Obstacle, List<MeetingId>>()
  for meeting_id in calendar {
    match plan.obstacle(needs, meeting_id) {
      some(reason) => blocked.get_or_insert(reason, []).push(meeting_id)
      none => entry.could_move_to.push(meeting_id)
    }
  }

  entry.obstacles = blocked.map((reason, meeting_ids) => Blocked { reason, meeting_ids })
  entry
}
