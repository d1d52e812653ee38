// The routes for topics. A topic is a line of work, such as noise at night, and has many items.
import json { Json }
import sql { Row }
import server/db { Page, Tx }
import server/http { Created }
import server/row
import server/verbs { Verbs }
import ./access { Member, Officer }
import ./fields { Paging, Title, TopicId }

pub fn add_routes(edit router: http.Router<Text>) {
  router.query("GET /topics", list_topics)
  router.change("POST /topics", add_topic)
  router.change("PATCH /topics/:id", rename_topic)
}

pub data Topic is Row { id: TopicId, title: Text }
pub Topic is Json { writes_null = true }

fn list_topics(_: Member, edit tx: Tx, paging: Paging) -> Page<Topic> {
  tx.page<Topic>(access.topics(), "id", paging.page())
}

data Titled is Json { title: Title }
data Added is Json { id: TopicId }

fn add_topic(officer: Officer, edit tx: Tx, new: Titled) -> Created<Added> {
  id = tx.execute_one<TopicId>(
    "insert into {officer.topics()} (title) values ({new.title}) returning id"
  )
  Created(Added { id: row.required(id) })
}

fn rename_topic(officer: Officer, edit tx: Tx, id: TopicId, new: Titled) {
  tx.must_change("update {officer.topics()} set title = {new.title} where id = {id}")
}
