// Refuses what the library would ignore: a query's unknown names, and a body that the handler
// doesn't read. A caller who misspelt something would get what they didn't ask for.
import format
import json { Json }
import url
import server/http { Request }
import ./refusals

// Refuses a query that has a name that isn't one of Q's fields. A handler takes it ahead of its Q.
pub data OnlyNamesOf<Q> {}

pub OnlyNamesOf<Q: http.Query> is http.Input {
  source = :request
  fn read(request: Request, _name: Str) -> OnlyNamesOf<Q> {
    (_, query) = request.target().cut('?')
    for param in url.parse_query(query else "") {
      if not names_in<Q>.has(param.name) {
        fail refusals.bad_field(param.name, "isn't a known field", code: "unknown_name")
      }
    }

    OnlyNamesOf {}
  }
}

const names_in<Q: http.Query>: List<Str> = format.names_of<Q, http.InQuery>()

pub data NoNames is http.Query {}

// Refuses every name, for a write that takes no query.
pub type NoQuery = OnlyNamesOf<NoNames>

pub data NoFields is Json {}

// Refuses any body but an empty one or `{}`. The two arguments are the same body, which is only
// read as JSON if there is one.
pub fn require_no_fields(body: http.Body, fields: http.Later<NoFields>) {
  if not body.bytes.is_empty() { _ = fields.read() }
}
