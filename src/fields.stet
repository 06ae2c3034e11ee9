// What a request's fields may hold.
import time { Date }
import server/owned

pub type Name = Text where 1 <= it.char_count() <= 200

pub const last_year = 2999

pub type PlanDate = Date where 1900 <= it.year <= last_year, "must be in the years 1900 to 2999"

// Reads a list's `after` and `limit` from the query string.
pub type Paging = owned.Wanted<200>
