// Reads the whole committee through the API, and checks the brief's rules on what it's shown. It
// shares no code with the server.
import json { Json }
import ./scenes { Committee }

pub data Paper is Json { id: Int }
pub data Action is Json { id: Int, owner_id: Int, due_on: Text? }

pub data Item is Json {
  id: Int,
  status: Text,
  minutes: Int,
  presenter_id: Int,
  deadline: Moment?,
  prerequisites: List<Int>,
  meeting_id: Int?,
  papers: List<Paper>,
  open_actions: List<Action>,
}

pub data Meeting is Json {
  id: Int,
  starts_at: Moment,
  minutes: Int,
  state: Text,
  agenda: List<Item> = [],
  matters_arising: List<Action> = [],
}

pub data Absence is Json { id: Int, member_id: Int, starts_at: Moment, ends_at: Moment }
pub data Unplaced is Json { items: List<Item>, matters_arising: List<Action> }
data Listed<T> { items: List<T> }
Listed<T: Json> is Json

pub data Seen { meetings: List<Meeting>, unplaced: Unplaced, absences: List<Absence> }

pub fn look(committee: Committee) -> Seen {
  reader = committee.nurse
  planned = json.decode<Listed<Meeting>>(reader.get("/meetings?state=planned").body).items
  Seen {
    meetings: planned.map(
      meeting => json.decode<Meeting>(reader.get("/meetings/{meeting.id}").body)
    ),
    unplaced: json.decode<Unplaced>(reader.get("/unplaced").body),
    absences: json.decode<Listed<Absence>>(reader.get("/absences").body).items,
  }
}

pub fn Seen.future(self) -> List<Meeting> {
  now = Clock.now()
  @meetings.filter(meeting => meeting.starts_at > now)
}

// Every item on a future agenda or the unplaced list, as many times as it's there.
pub fn Seen.listed(self) -> List<Item> {
  @future().flat_map(meeting => meeting.agenda) + @unplaced.items
}

pub fn Seen.open_actions(self) -> List<Action> {
  arising = @meetings.flat_map(meeting => meeting.matters_arising) + @unplaced.matters_arising
  (@listed().flat_map(item => item.open_actions) + arising).sorted_by(action => action.id)
}

// Whether the item could come after the first `count` items of this meeting.
fn Seen.fits(self, item: Item, meeting: Meeting, count: Int, finished: [Int]) -> Bool {
  before = meeting.agenda[..count]
  earlier =
    @meetings.filter(other => other.starts_at < meeting.starts_at).flat_map(other => other.agenda)
  ends_at = meeting.starts_at + 1m * meeting.minutes
  is_away = @absences.any(away => {
    away.member_id == item.presenter_id
      and max(away.starts_at, meeting.starts_at) < min(away.ends_at, ends_at)
  })

  before.sum(other => other.minutes) + item.minutes <= meeting.minutes
    and not is_away
    and meeting.starts_at <= (item.deadline else meeting.starts_at)
    and item.prerequisites.all(id => {
      finished.has(id) or (before + earlier).any(other => other.id == id)
    })
}

// `last_starts` has the start of the last meeting that each item was on.
pub fn Seen.check(self, unfinished: [Int], last_starts: Map<Int, Moment>, finished: [Int] = []) {
  expect @listed().map(item => item.id).sorted() == unfinished.sorted()
  for meeting in @future() {
    for at, item in meeting.agenda { expect @fits(item, meeting, at, finished) }

    for item in @unplaced.items {
      is_later = meeting.starts_at >= (last_starts.get(item.id) else meeting.starts_at)
      if item.status == "unplaced" and is_later {
        expect not @fits(item, meeting, meeting.agenda.size, finished)
      }
    }
  }
}
