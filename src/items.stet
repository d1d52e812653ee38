// The routes that add and change agenda items.
import error
import json { Json }
import sql { Row }
import server/db { Tx }
import server/http { Created }
import server/row
import server/verbs { Verbs }
import ./access { Officer }
import ./fields { ItemId, MemberId, Minutes, Title, TopicId }
import ./members
import ./plan_store { Move }
import ./quotas

pub fn add_routes(edit router: http.Router<Text>) { router.change("POST /items", add_item) }

pub type State = open | finished | withdrawn
pub State is Json, Row

type Prerequisites = List<ItemId> where it.size <= 50, "can have 50 items at most"

data NewItem is Json {
  topic_id: TopicId,
  title: Title,
  minutes: Minutes,
  presenter_id: MemberId,
  deadline: Moment? = none,
  prerequisites: Prerequisites = [],
}

data Added is Json { id: ItemId, moves: List<Move> }

fn add_item(officer: Officer, edit tx: Tx, new: NewItem) -> Created<Added> {
  topic = tx.one<TopicId>("select id from {access.topics()} where id = {new.topic_id}")
  topic_id = error.check_field("topic_id", topic, "isn't a topic")
  members.check_exists(edit tx, "presenter_id", new.presenter_id)
  id = row.required(tx.execute_one<ItemId>("""
    insert into {officer.items()} (topic_id, title, minutes, presenter_id, deadline)
    values ({topic_id}, {new.title}, {new.minutes}, {new.presenter_id}, {new.deadline})
    returning id
    """))
  add_prerequisites(officer, edit tx, id, new.prerequisites)
  check_quota(edit tx)
  Created(Added { id, moves: plan_store.refile(edit tx) })
}

pub fn check_quota(edit tx: Tx) {
  count = tx.one<Int>("select count(*) from {access.items()} where state = 'open'")
  quotas.check(count, quotas.open_items, "too many items are unfinished")
}

data Prerequisite is Row { item_id: ItemId, first_id: ItemId }

fn add_prerequisites(officer: Officer, edit tx: Tx, item_id: ItemId, ids: [ItemId]) {
  found = tx.all<ItemId>("""
    select id from {access.items()} where id = any({ids}) and id <> {item_id} and state <> 'withdrawn'
    """)
  if not ids.all(id => found.has(id)) {
    reason = error.bad_request("a prerequisite has to be another item, and not a withdrawn one")
    fail error.with_field(reason, "prerequisites")
  }

  _ = tx.insert_all(
    officer.prerequisites(),
    found.map(first_id => Prerequisite { item_id, first_id }),
  )
}
