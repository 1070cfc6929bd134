// Types that several routes read or reply with.
import json { Json }
import sql { Row }
import server/http
import server/owned

pub type Name = Text
  where not it.is_blank() and it.char_count() <= 200, "must have 1 to 200 characters"

// The reply to a request that adds a row.
pub data Added is Json, Row { id: Int }

// Any row, for a lookup that only needs its id.
pub data RowId is Row { id: Int }

// Reads a list's `after` and `limit` from the query string.
pub type Paging = owned.Wanted<100>

// For a change that may reach 100,000 portions, each of which the database checks against its
// rules.
pub const bulk_change = http.Options { time_limit: 5m }
