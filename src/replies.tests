// Helpers that read the server's replies.
import server/scenarios { Reply }

// Returns each item of one of a reply's lists, to be read as if it were a reply of its own.
pub fn items_at(reply: Reply, list: Str) -> List<Reply> {
  List.filled_by(reply.int_at("{list}.size"), i => Reply {
    end: reply.end,
    body: reply.json_at("{list}.{i}"),
  })
}

// Returns the JSON of each item.
pub fn bodies_at(reply: Reply, list: Str) -> List<Text> {
  items_at(reply, list).map(item => item.body)
}

// Returns some of an object's fields on one line, with no quotes.
pub fn line_of(reply: Reply, fields: [Str]) -> Text {
  fields.map(field => reply.json_at(field).replace(`"`, "")).join(" ")
}

pub fn lines_at(reply: Reply, list: Str, fields: [Str]) -> List<Text> {
  items_at(reply, list).map(item => line_of(item, fields))
}

pub fn status_and_field(refusal: Reply) -> Text { "{refusal.status()} {refusal.text_at("field")}" }
