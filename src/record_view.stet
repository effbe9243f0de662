// How a hive's record is shown to whoever may read it.
import json { Json }
import ./access { ReadAccess }
import ./record { Colony, Page, Work }
import ./state { State }

pub data PageView { day: Int, work: Work, colony: Colony? }
pub data Record is Json { pages: List<PageView> }

fn page_view(day: Int, page: Page, allowed: ReadAccess) -> PageView {
  PageView { day, work: page.work, colony: if allowed is :whole { page.colony } else { none } }
}

pub fn read(state: State, user_id: Str, id: Str, number: Int, after: Int, limit: Size) -> Record {
  claim if succeeds {
    every shown in result.pages { is_true_page(shown, state, id, number) }
  }

  allowed = access.record_to_read(state, user_id, id, number)
  today = state.meadows.get(id)?.day else panic("a record that may be read has its meadow")
  hive = state.hives.get((id, number)) else panic("a record that may be read has its hive")

  filed = state.pages.all().under((id, number)).after((id, number, after)).limit(limit).to_list()
  prove every row in filed { identical(state.pages.row(row.0), some(row.1)) }
  prove every row in filed { row.0.0 == id and row.0.1 == number }
  var pages = filed.map(((key, page)) => page_view(key.2, page, allowed))
  if today > after and pages.size < limit { pages.push(page_view(today, hive.page(), allowed)) }
  Record { pages }
}

// Whether this is a page that was filed for the hive, or else today's as the hive is now.
spec fn is_true_page(shown: PageView, state: State, id: Text, number: Int) -> Bool {
  (state.pages.row((id, number, shown.day)) is some(page) and shows(shown, page))
    or (state.meadows.row(id)?.day == shown.day
      and state.hives.row((id, number)) is some(hive)
      and shows(shown, hive.page()))
}

spec fn shows(shown: PageView, page: Page) -> Bool {
  identical(shown.work, page.work) and (shown.colony is none or shown.colony == page.colony)
}
