// What several routes read from a request.
import json { Json }
import unicode
import server/http { Input }
import server/owned

pub type Name = Text
  where it.char_count() <= 200 and not unicode.trim(it).is_empty(), "must have 1 to 200 characters"

pub type Reason = Text
  where it.char_count() <= 2000 and not unicode.trim(it).is_empty(),
    "must have 1 to 2000 characters"

pub type ReasonCount = Int where it >= 0

// These limits are far above any real delivery. They keep every weight exact in any JSON reader.
pub type Cases = Int where 1 <= it <= 1_000_000
pub type CaseCount = Int where 0 <= it <= 1_000_000
pub type CaseGrams = Int where 1 <= it <= 10_000_000
pub type ShareGrams = Int where 0 <= it <= 1_000_000_000_000

// A list's `after` and `limit`, from the query string.
pub type Paging = owned.Wanted<100>

data EmptyObject is Json {}

// A write that needs no body takes this, or it would ignore whatever a body asked for. It goes
// before the path's id, so that its 400 comes before any 404.
pub type NoBody {}

pub NoBody is Input {
  source = :body
  fn read(request: http.Request, _name: Str) -> NoBody {
    sent = request.any_sent()
    if not sent.body().is_empty() { _ = sent.json_strict<EmptyObject>() }
    NoBody {}
  }
}
