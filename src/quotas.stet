// How much the committee may have open at once. Refiling looks at all of it on every change, so
// these keep a request quick. What's over and done with doesn't count.
import error

pub const planned_meetings = 100
pub const open_items = 500
pub const absences_of_member = 100
pub const papers_of_item = 20
pub const open_actions = 2000

// Call this after the write, with the count that it led to. The failure undoes the write.
pub fn check(count: Int?, most: Int, reason: error.Sentence) {
  if (count else panic("a count always has a row")) > most {
    fail error.conflict(reason, code: "over_quota")
  }
}
