// Refuses the parts of a write that its route wouldn't read, such as a preview that it doesn't
// have.
import error
import json { Json }
import url
import server/http

// No write takes a query. access.stet calls this as it admits a writer.
pub fn check_no_query(request: http.Request) {
  query = request.target().cut('?').1 else return
  if url.parse_query(query).first() is some(first) {
    fail error.with_field(error.bad_request("a write takes no query parameters"), first.name)
  }
}

data NoFields is Json {}

// An input for a write that takes no body. It accepts none, or `{}`.
pub data NoBody {}

pub NoBody is http.Input {
  source = :body
  fn read(request: http.Request, _name: Str) -> NoBody {
    sent = request.any_sent()
    if not sent.body().is_empty() { _ = sent.read<NoFields>() }
    NoBody {}
  }
}
