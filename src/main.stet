// A ledger of dye recipes. NOTES.md lists the rules that must always hold, and `State.rules` in
// state.stet holds every change to them.
import cores
import settings
import system
import server/config
import server/http
import server/saved_state
import ./access
import ./lot_list_routes
import ./lot_routes
import ./shade_routes
import ./state { State, database }
import ./top_up_routes

// A route's claims are about what it passes to `database.write`. This carries them on to its reply,
// so no route says that a write was done when it was refused, or when the disk failed.
claim before http.route_answers(_, _, answer) inside http.run_route {
  if saved_state.Database.write called and answer is :passed(reply) {
    any saved_state.Database<State>.write(_, _, _, _) returned written { identical(reply, written) }
  }
}

fn add_routes(edit router: http.Router<Text>) {
  shade_routes.add_routes(edit router)
  lot_list_routes.add_routes(edit router)
  lot_routes.add_routes(edit router)
  top_up_routes.add_routes(edit router)
  router.health("/healthz", () => true)
}

fn main() {
  system.private_file_modes()  // so that this machine's other users can't read what it saves
  host = settings.host("HOST") else "127.0.0.1"
  port = settings.port("PORT") else 8080
  people = access.People.from_settings()
  http_config = http.Config { max_body: 65_536, logged_params: ["code", "number"] }

  // Check the settings first, since opening the data may upgrade it, and that can't be undone.
  http_config.validate(host)
  with saved_state.Store = database.open() {
    cores.each(config.core_count(port), _ => {
      http.serve(
        host,
        port,
        http_config,
        request => people.sign_in(request),
        http.coded_errors,
        add_routes,
        store: database.upkeep(),
      )
    })
  }
}
