// The routes for topics. A topic is a line of work, such as noise at night, and has many items.
import error
import json { Json }
import sql { Row }
import server/db { Page, Tx }
import server/http { Created }
import server/row
import server/verbs { Verbs }
import ./access { Member, Officer }
import ./fields { ItemId, Paging, Title, TopicId }
import ./history
import ./plan_store { Refiled }

pub fn add_routes(edit router: http.Router<Text>) {
  router.query("GET /topics", list_topics)
  router.change("POST /topics", add_topic)
  router.change("PATCH /topics/:id", rename_topic)
  router.change("POST /topics/:id/merge", merge)
}

// `merged_into` always names a topic that's still in use, however many merges there have been.
pub data Topic is Row { id: TopicId, title: Text, merged_into: TopicId? }
pub Topic is Json { writes_null = true }

fn list_topics(_: Member, edit tx: Tx, paging: Paging) -> Page<Topic> {
  tx.page<Topic>(access.topics(), "id", paging.page())
}

data Titled is Json { title: Title }
data Added is Json { id: TopicId }

fn add_topic(officer: Officer, edit tx: Tx, new: Titled) -> Created<Added> {
  id = tx.execute_one<TopicId>(
    "insert into {officer.topics()} (title) values ({new.title}) returning id"
  )
  Created(Added { id: row.required(id) })
}

fn rename_topic(officer: Officer, edit tx: Tx, id: TopicId, new: Titled) {
  check_in_use(edit tx, id)
  tx.must_change("update {officer.topics()} set title = {new.title} where id = {id}")
}

// The topic that now has this one's business, which is itself unless it has been merged.
pub fn survivor_of(edit tx: Tx, id: TopicId) -> TopicId? {
  topic = try tx.find<Topic>(access.topics(), id)
  topic.merged_into else topic.id
}

fn check_in_use(edit tx: Tx, id: TopicId) {
  if error.found(survivor_of(edit tx, id)) != id {
    fail error.conflict("the topic has been merged into another", code: "merged")
  }
}

data Merger is Json { into: TopicId }

// The items change topics, and their papers and actions go with them. Minutes aren't touched.
fn merge(officer: Officer, edit tx: Tx, id: TopicId, merger: Merger) -> Refiled {
  claim if succeeds { plan_store.ends_by_refiling(result.moves) }

  into = merger.into
  if into == id {
    fail error.with_field(error.bad_request("a topic can't be merged into itself"), "into")
  }

  check_in_use(edit tx, id)
  check_in_use(edit tx, into)
  absorbed = open_items(edit tx, id)
  kept = open_items(edit tx, into)
  tx.execute(
    "update {officer.topics()} set merged_into = {into} where id = {id} or merged_into = {id}"
  )
  tx.execute("update {officer.items()} set topic_id = {into} where topic_id = {id}")
  history.record_merge(edit tx, id, into)
  Refiled {
    moves: plan_store.move_and_refile(edit tx, :topics_merged, plan => plan.gather(absorbed, kept)),
  }
}

fn open_items(edit tx: Tx, id: TopicId) -> List<ItemId> {
  tx.all<ItemId>("select id from {access.items()} where topic_id = {id} and state = 'open'")
}
