// The parts of the server's replies that the scenes read.
import format
import json { Json }
import time
import ../book { Account }
import ../pins { Pin }

pub data ShownAccount is Json { owner: Text, parent: Text? = none, deal_closes: time.Date? = none }
pub data ShownRow { id: Text, account: format.Flat<Account> }
pub data Rows is Json { accounts: List<ShownRow> }
pub data ShownMove { account: Text, from: Text, to: Text }
pub data ShownMoves is Json { moves: List<ShownMove> }
pub data ShownChange { account: Text, owner: Text, was: Text, now: Text, reason: Text }
pub data ShownChanges is Json { changes: List<ShownChange> }
pub data ShownLoad { representative: Text, proposed: Int }
pub data ShownConflict { pin: Pin, cause: Text, owner: Text }

pub data ShownHandover {
  representative: Text,
  hands_over: List<ShownMove>,
  takes_on: List<ShownMove>,
}

pub data ShownHandovers is Json { handovers: List<ShownHandover> }

pub data ShownProposal is Json {
  id: Text,
  moved_accounts: Int,
  pin_conflicts: List<ShownConflict>,
  unmet_targets: List<ShownLoad>,
  outside_region: List<Text>,
  leaving: List<Text>,
  workloads: List<ShownLoad>,
}
