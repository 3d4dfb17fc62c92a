// The library ignores a query parameter or a body that a handler doesn't read. A handler takes
// these as parameters, so that such a request gets 400 before it runs.
import error
import format
import json { Json }
import url
import server/http
import server/owned

// A list's `after` and `limit`.
pub type Paging = owned.Wanted<100>

pub data Nothing is http.Query, Json {}

// Refuses any query parameter that isn't a field of the handler's records `A` and `B`.
pub data Only<A, B = Nothing> {}
pub type NoQuery = Only<Nothing>

const names_in<Q: http.Query>: List<Str> = format.names_of<Q, http.InQuery>()

pub Only<A: http.Query, B: http.Query> is http.Input {
  source = :request
  fn read(request: http.Request, _name: Str) -> Only<A, B> {
    (_, query) = request.target().cut('?')
    for given in url.parse_query(query else "") {
      if not names_in<A>.has(given.name) and not names_in<B>.has(given.name) {
        fail error.with_field(error.bad_request("isn't a parameter of this route"), given.name)
      }
    }

    Only {}
  }
}

// Refuses any body but an empty one or `{}`.
pub data NoBody {}

pub NoBody is http.Input {
  source = :body
  fn read(request: http.Request, _name: Str) -> NoBody {
    sent = request.any_sent()
    if not sent.body().is_empty() { _ = sent.json_strict<Nothing>() }
    NoBody {}
  }
}
