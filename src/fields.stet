// The ids and small values that several modules share.
import json { Json }
import sql { Row }
import server/owned

pub type MemberId = distinct Int
pub MemberId is Json, Row

pub type Title = Text
  where it.char_count() <= 200 and not it.is_blank(), "must have 1 to 200 characters"

// A list's `after` and `limit`, from the query string.
pub type Paging = owned.Wanted<100>
