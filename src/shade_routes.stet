// The routes for approved shades.
import error
import json { Json }
import server/http { Request, Response, SignedIn }
import server/verbs { Verbs }
import ./access
import ./paging { Wanted }
import ./shade { Cap, Code, Shade, ShadeDyes }
import ./signature { Role, Signature }
import ./state { State, database }

pub fn add_routes(edit router: http.Router<Text>) {
  router.read("GET /shades", list)
  router.read("GET /shades/:code", show)
  router.write("PUT /shades/:code", approve)
}

data ShadeView is Json {
  code: Text,
  revision: Int,
  dyes: ShadeDyes,
  cap_percent_of_fabric: Cap,
  approved: Signature,
}

fn view(code: Str, shade: Shade) -> ShadeView {
  Shade { revision, dyes, cap_percent_of_fabric, approved } = shade
  ShadeView { code, revision, dyes, cap_percent_of_fabric, approved }
}

spec fn shows_shade(shown: ShadeView, state: State, code: Code) -> Bool {
  state.shades.row(code) is some(shade)
    and shown.code == code
    and shown.revision == shade.revision
    and shown.dyes == shade.dyes
    and shown.cap_percent_of_fabric == shade.cap_percent_of_fabric
    and shown.approved == shade.approved
}

data ShadePage is Json { shades: List<ShadeView>, next: Text? }

fn list(_: SignedIn<Text>, request: Request, wanted: Wanted) -> ShadePage {
  database.read(request, state => {
    page = state.shades.all().page(wanted.from, wanted.limit, (code, shade) => view(code, shade))
    ShadePage { shades: page.items, next: page.next }
  })
}

fn show(_: SignedIn<Text>, request: Request, code: Code) -> ShadeView {
  database.read(request, state => {
    claim succeeds == (state.shades.row(code) is not none)
    claim if succeeds { shows_shade(result, state, code) }

    view(code, error.found(state.shades.get(code)))
  })
}

// `revision` is the one that the supervisor read, and is left out for a new shade.
data ShadeForm { dyes: ShadeDyes, cap_percent_of_fabric: Cap, revision: Int? = none }
ShadeForm is Json { null_is_none = false }

// Approves a new shade, or the next revision of one.
fn approve(caller: SignedIn<Text>, request: Request, code: Code, form: ShadeForm) -> Response {
  database.write(request, caller, (state, tx) => {
    claim succeeds
      == (tx.role == Role.supervisor.number
        and form.revision == (old state).shades.row(code)?.revision)

    // However the request ends, no formula is lost that its sender hadn't read.
    claim if (old state).shades.row(code) is some(was) and form.revision != was.revision {
      state.shades.row(code) is some(now) and identical(now, was)
    }

    claim state.shades.differs_only_at(old state.shades, code)
      and identical(state.lots, old state.lots)
    claim if succeeds {
      result.status < 300
        and state.shades.row(code) is some(now)
        and now.dyes == form.dyes
        and now.cap_percent_of_fabric == form.cap_percent_of_fabric
        and now.approved.by == caller.id
        and result.bytes() is some(sent)
        and any shown: ShadeView { json.spells(sent, shown) and shows_shade(shown, state, code) }
    }

    approved = access.sign_as(:supervisor, caller, tx)
    check_latest(form.revision, state.shades.get(code)?.revision)
    revision = (form.revision else 0) + 1
    ShadeForm { dyes, cap_percent_of_fabric, .. } = form
    shade = Shade { revision, dyes, cap_percent_of_fabric, approved }
    state.shades.put(code, shade)
    http.json_of(if revision == 1 { 201 } else { 200 }, view(code, shade))
  })
}

// Each is none where there's no such shade.
fn check_latest(seen: Int?, latest: Int?) {
  if seen == latest { return }
  if latest is none { fail error.not_found() }
  if seen is none {
    fail error.conflict(
      "that shade exists, so to revise it, send its revision",
      code: "shade_exists",
    )
  }

  fail error.conflict(
    "that isn't the shade's latest revision, so read it again",
    code: "shade_changed",
  )
}
