// The routes for managers' pins.
import error
import json { Json }
import server/http { Request, Response }
import server/verbs { Verbs }
import ./access { Director, Manager, Planner }
import ./book { Id }
import ./pins { Pin }
import ./refusals { check_account_exists, check_on_roster }
import ./state { database }

pub fn add_routes(edit router: http.Router<Text>) {
  router.read("GET /pins", list_pins)
  router.write("PUT /accounts/:id/pin", pin)
  router.write("DELETE /accounts/:id/pin", unpin)
  router.write("DELETE /accounts/:id/pins", clear_pins)
}

data PinList is Json { pins: List<Pin> }

fn list_pins(_: Planner, request: Request) -> PinList {
  database.read(request, state => PinList { pins: state.all_pins() })
}

data NewPin is Json { representative: Id }

// A pin that conflicts with another, or with a deal, is saved, and the next proposal reports it.
fn pin(manager: Manager, request: Request, id: Id, new: NewPin) -> Response {
  database.write(request, manager.by, (state, tx) => {
    check_account_exists(state, id)
    check_on_roster(state, new.representative)
    state.set_pin(id, tx.user_id, new.representative)
    http.empty(204)
  })
}

fn unpin(manager: Manager, request: Request, id: Id) -> Response {
  database.write(request, manager.by, (state, tx) => {
    if not state.pins.has((id, tx.user_id)) { fail error.not_found() }
    state.remove_pins([(id, tx.user_id)])
    http.empty(204)
  })
}

fn clear_pins(director: Director, request: Request, id: Id) -> Response {
  database.write(request, director.by, (state, _) => {
    check_account_exists(state, id)
    state.remove_pins(state.pins.keys_in(:under(id)))
    http.empty(204)
  })
}
