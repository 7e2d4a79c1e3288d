// The inputs and errors that several routes share.
import error
import format
import url
import server/http
import ./catalog { Problem }
import ./ids { Code, ItemId }

// For routes that change items. The body has room for a whole style, or for the largest offer.
pub const style_limits = http.Options { max_body: 20 << 20, cpu: 10s, memory: 512 << 20 }

pub type PageSize = Int where 1 <= it <= 100

// The query of a write that takes none.
pub data NoQuery is http.Query {}

const query_names<T: http.Query>: List<Str> = format.names_of<T, http.InQuery>()

// The library ignores a name in a query that a route doesn't read, and the body of a DELETE. A
// write mustn't, since its sender may have meant that to ask for a preview. Nor may a list, since
// that may be a misspelled filter. The names that a route takes are the fields of the query that it
// read, so the two can't disagree.
pub fn refuse_unread<T: http.Query>(request: http.Request, _query: T) {
  query = request.target().cut('?').1 else ""
  if url.parse_query(query).any(param => not query_names<T>.has(param.name)) {
    fail error.bad_request(
      "the query has a name that this route doesn't take",
      code: "unknown_name",
    )
  }

  if request.method == "DELETE" and request.has_body() {
    fail error.bad_request("this route takes no body", code: "unexpected_body")
  }
}

pub fn to_error(problem: Problem) -> error.Error {
  match problem {
    :item_exists => error.conflict("an item has that id already", code: "item_exists")
    :no_parent => error.conflict("add an item's parent before it", code: "no_parent")
    :item_too_large =>
      error.new(422, "an item has at most 50 fields and 16 KiB of its own", code: "item_too_large")
    :style_too_large => error.new(422, "a style has at most 1,000 items", code: "style_too_large")
  }
}

// Returns the style that all of these items belong to.
pub fn only_style(items: [ItemId]) -> Code {
  first = items.first() else fail error.bad_request("name at least one item", code: "no_items")
  code = first.style_code()
  if items.any(id => id.style_code() != code) {
    fail error.bad_request("name items of one style only", code: "several_styles")
  }

  code
}
