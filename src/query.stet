// Reading a list's query string. The server library ignores a parameter that it doesn't know, so a
// misspelled filter would list everything.
import error
import format
import url
import server/http { Later, Request }

// Fails with 400 for a parameter that isn't one of T's fields, as the library does for a body.
pub fn read_strict<T: http.Query + Owned + http.Input>(request: Request, sent: Later<T>) -> T {
  known = format.names_of<T, http.InQuery>() catch _ { panic("a query is a plain record") }
  for param in url.parse_query(request.target().cut('?').1 else "") {
    if not known.has(param.name) {
      unknown = error.bad_request("isn't a known parameter", code: "unknown_name")
      fail error.with_field(unknown, param.name)
    }
  }

  sent.read()
}
