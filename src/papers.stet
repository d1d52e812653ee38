// The routes for papers. A paper belongs to its item and not to a meeting, so it goes wherever the
// item does.
import json { Json }
import sql { Row }
import server/db { Tx }
import server/http { Created }
import server/row
import server/verbs { Verbs }
import ./access { Officer }
import ./fields { ItemId, Title }
import ./items
import ./quotas
import ./writes { NoBody }

pub fn add_routes(edit router: http.Router<Text>) {
  router.change("POST /items/:item_id/papers", add_paper)
  router.change("DELETE /papers/:id", remove_paper)
}

// Members will click on it, so it can't be a script.
type Link = Text
  where it.size <= 2000 and (it.starts_with("https://") or it.starts_with("http://")),
    "must be an http or https address of up to 2,000 bytes"

data NewPaper is Json { title: Title, url: Link }
data Added is Json { id: Int }

fn add_paper(officer: Officer, edit tx: Tx, item_id: ItemId, new: NewPaper) -> Created<Added> {
  _ = items.find_state(edit tx, item_id)
  id = row.required(tx.execute_one<Int>("""
    insert into {officer.papers()} (item_id, title, url) values ({item_id}, {new.title}, {new.url})
    returning id
    """))
  count = tx.one<Int>("select count(*) from {access.papers()} where item_id = {item_id}")
  quotas.check(count, quotas.papers_of_item, "the item has too many papers")
  Created(Added { id })
}

fn remove_paper(officer: Officer, edit tx: Tx, id: Int, _: NoBody) {
  tx.must_change("delete from {officer.papers()} where id = {id}")
}

pub data Paper is Json, Row { id: Int, item_id: ItemId, title: Text, url: Text }

pub fn of_items(edit tx: Tx, ids: [ItemId]) -> Map<ItemId, List<Paper>> {
  tx.all<Paper>("select * from {access.papers()} where item_id = any({ids}) order by id")
    .group_by(paper => paper.item_id)
}
