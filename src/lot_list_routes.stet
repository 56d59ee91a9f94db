// The route that lists lots, and its filters.
import json { Json }
import server/http { Request, SignedIn }
import server/store
import server/verbs { Verbs }
import ./lot { Lot, Status }
import ./lot_views
import ./paging { Wanted }
import ./state { State, database }

pub fn add_routes(edit router: http.Router<Text>) { router.read("GET /lots", list) }

data LotPage is Json { lots: List<lot_views.Summary>, next: Text? }

// A query's Bool would take other spellings too.
type Flag = Text where it == "true" or it == "false", "has to be true or false"

// An empty value is refused, and isn't taken to mean every lot.
data Filter { status: Status? = none, waiting: Flag? = none }
Filter is http.Query { null_is_none = false }

fn list(_: SignedIn<Text>, request: Request, filter: Filter, wanted: Wanted) -> LotPage {
  waits = filter.waiting.map(flag => flag == "true")
  database.read(request, state => {
    claim if succeeds {
      every line in result.lots {
        state.lots.row(line.code) is some(lot) and fits(lot, filter.status, waits)
      }
    }

    match (filter.status, waits) {
      (none, none) => page_of(state.lots.all(), wanted)
      (some(status), none) => page_of(state.lots.all_with_key(it => it.status, status.name), wanted)
      (none, some(waiting)) => page_of(state.lots.all_with_key(it => it.waiting, waiting), wanted)
      (some(status), some(waiting)) => page_of(
        state.lots.all_with_key(it => it.status_and_waiting, (status.name, waiting)),
        wanted,
      )
    }
  })
}

fn page_of<O: store.Order<Text, Lot, store.InMemory>>(
  take lots: store.Iter<Text, Lot, store.InMemory, O>,
  wanted: Wanted,
) -> LotPage {
  page = lots.page(wanted.from, wanted.limit, (code, lot) => lot_views.summary(code, lot))
  LotPage { lots: page.items, next: page.next }
}

pub spec fn fits(lot: Lot, status: Status?, waiting: Bool?) -> Bool {
  waits = (lot.recipe is not none and lot.is_open())
    or any top_up in lot.top_ups { top_up.signed is none and top_up.declined is none }
  (status is none or status == lot.status()) and (waiting is none or waiting == waits)
}

// No lot that fits is missing from the index that `list` pages through.
pub proof fn indexes_miss_no_lot(state: State, code: Text, status: Status, waiting: Bool) {
  claim if state.lots.row(code) is some(lot) and fits(lot, status, none) {
    state.lots.all_with_key(it => it.status, status.name).keys().has(code)
  }

  claim if state.lots.row(code) is some(lot) and fits(lot, none, waiting) {
    state.lots.all_with_key(it => it.waiting, waiting).keys().has(code)
  }

  claim if state.lots.row(code) is some(lot) and fits(lot, status, waiting) {
    state.lots.all_with_key(it => it.status_and_waiting, (status.name, waiting)).keys().has(code)
  }
}
