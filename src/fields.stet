// The ids and small values that several modules share.
import json { Json }
import sql { Row }
import time
import server/owned

pub type MemberId = distinct Int
pub MemberId is Json, Row

pub type MeetingId = distinct Int
pub MeetingId is Json, Row

pub type TopicId = distinct Int
pub TopicId is Json, Row

pub type ItemId = distinct Int
pub ItemId is Json, Row

// How long a meeting or an item takes. The most is a day.
pub type Minutes = Int where 1 <= it <= 1440

// A time that a request gives. RFC 3339 can show no others, and an offset can take a Moment past
// them. Read rows as Moments, since one that was stored earlier may be out of this range.
pub type Time = Moment
  where time.min_millis <= it.ms() <= time.max_millis, "must be in the years 0000 to 9999, in UTC"

pub type Title = Text
  where it.char_count() <= 200 and not it.is_blank(), "must have 1 to 200 characters"

// A list's `after` and `limit`, from the query string.
pub type Paging = owned.Wanted<100>
