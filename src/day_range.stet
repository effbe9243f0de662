// Which days of a journal or a record a request asks for.
import server/http

type DayLimit = Int where 1 <= it <= 100

// Without `after`, it's from the first day, which for a record may be day 0.
pub data DayRange { after: Int = -1, limit: DayLimit = 100 }
pub DayRange is http.Query
