// A meadow's journal, which has a report of each day that has passed.
import json { Json }
import server/http { Request, SignedIn }
import server/verbs { Verbs }
import ./access
import ./day { Report }
import ./day_range { DayRange }
import ./state { database }

pub fn add_routes(edit router: http.Router<Text>) { router.read("GET /meadows/:id/days", show) }

pub data Entry { day: Int, report: Report }
pub Entry is Json

data Journal is Json { days: List<Entry> }

fn show(caller: SignedIn<Text>, request: Request, id: Str, days: DayRange) -> Journal {
  database.read(request, state => {
    _ = access.meadow_to_see(state, caller.id, id)
    rows = state.reports.all().under(id).after((id, days.after)).limit(days.limit).to_list()
    Journal { days: rows.map(((key, report)) => Entry { day: key.1, report }) }
  })
}
