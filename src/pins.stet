// What managers ask of a reshuffle.
import ./book { Id }

pub const max_pins = 50_000

// One manager's wish that an account, and so its family, should go to this representative.
pub data Pin { account: Id, representative: Id, manager: Text }
