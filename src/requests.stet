// The parts of a request that several modules' routes read.
import json { Json }
import server/http
import server/owned
import ./names { Name }

// Reads a list's `after` and `limit` from the query string.
pub type Paging = owned.Wanted<200>

pub data BoxFilter is http.Query { box: Name? }

pub type Reason = Text
  where not it.is_blank() and it.char_count() <= 1000, "must be 1 to 1000 characters, and not blank"

// The body of a request that marks something as a mistake.
pub data Mistake is Json { reason: Reason }
