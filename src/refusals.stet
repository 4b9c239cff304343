// The refusals that the routes for accounts and for pins share.
import error
import ./state { State }

pub fn check_account_exists(state: State, id: Str) {
  if not state.accounts.has(id) { fail error.not_found() }
}

pub fn check_on_roster(state: State, representative: Str) {
  if not state.representatives.has(representative) {
    fail error.conflict("that representative isn't on the roster", code: "not_on_roster")
  }
}
