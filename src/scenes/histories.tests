// These take the company of `propose_acme_to_bo` through generated steps in any order. A step may
// be refused.
import server/scenarios { kill, start }
import ../samples { Small, Who }
import ./companies { propose_acme_to_bo }
import ./team { is_conflict, pin, row, Team, upload, with_server }

with scenarios

type Client = acme | bolt | cog

// A number chooses among the proposals so far.
type Step =
  | propose
  | revise(Small)
  | accept(Small)
  | transfer(Client, Who)
  | acquire(Client, Client)
  | pin(Client, Who)
  | unpin(Client)
  | upload_again(Client, Who)
  | restart

type Steps = List<Step> where it.size <= 16

// A proposal, and what has happened since it was made.
data Made {
  path: Text,
  transferred: Set<Text> = Set(),
  first_accepted: Text? = none,  // the path of this proposal, or of another
}

type History { team: Team, made: List<Made> }

fn History.new() -> History {
  (team, path) = propose_acme_to_bo()
  History { team, made: [Made { path }] }
}

fn History.follow(edit self, step: Step) {
  match step {
    :propose => @made.push(Made { path: @team.propose() })
    :revise(number) => @revise(number % @made.size)
    :accept(number) => @accept(number % @made.size)
    :transfer(account, who) => @transfer(account.name, who.name)
    :acquire(account, parent) => _ = @team.acquire(account.name, parent.name)
    :pin(account, who) => _ = pin(@team.manager, account.name, who.name)
    :unpin(account) => _ = @team.manager.delete("/accounts/{account.name}/pin")
    :upload_again(account, who) => {
      _ = @team.director.delete("/accounts/{account.name}")
      _ = upload(@team.analyst, [row(account.name, 20, who.name)])
    }
    :restart => {
      kill()
      start([])
    }
  }
}

fn History.transfer(edit self, id: Str, owner: Str) {
  before = @team.stored()
  _ = @team.transfer(id, owner)
  for member, account in @team.stored() {
    if account.owner == before[member].owner { continue }
    for edit made in @made { made.transferred.add(member) }
  }
}

fn History.accept(edit self, index: Int) {
  Made { path, first_accepted, .. } = @made[index]
  status = @team.status_of(path)
  reply = @team.accept_as_shown(path)
  if first_accepted == path {
    expect status == "accepted" and is_conflict(reply, "already_accepted")
  } else if first_accepted is none and status == "open" {
    expect reply.status() == 200
    for edit made in @made { made.first_accepted = made.first_accepted else path }
  } else {
    expect status == "stale" and is_conflict(reply, "stale")
  }
}

fn History.revise(edit self, index: Int) {
  earlier = @made[index]
  if earlier.first_accepted is some(accepted) {
    code = if accepted == earlier.path { "already_accepted" } else { "superseded" }
    expect is_conflict(@team.try_revising(earlier.path), code)
    return
  }

  path = @team.revise(earlier.path)
  (moves, changes) = (@team.moves_of(path), @team.changes_of(path))
  for move in moves.filter(one => earlier.transferred.has(one.account)) {
    expect changes.any(one => (one.account, one.was, one.now) == (move.account, move.from, move.to))
  }

  var reviewed = Map.of(@team.moves_of(earlier.path), move => (move.account, move.to))
  reviewed.retain((id, _) => not earlier.transferred.has(id))
  expected = @team.stored().filter_map((id, account) => {
    was = reviewed.get(id) else account.owner
    now = moves.first_where(move => move.account == id)?.to else account.owner
    if was == now { none } else { "{id} {was} {now}" }
  })

  expect changes.map(one => "{one.account} {one.was} {one.now}") == expected
  @made.push(Made { path })
}

test "after any history, a revision lists just its changes, and so any move of what was transferred" (
  steps: Steps,
) {
  set_time_limit(5m)
  with_server(() => {
    var history = History()
    for step in steps { history.follow(step) }
    for index in 0..history.made.size { history.revise(index) }
  })
}

test "after any history, a new proposal can be accepted, and then none from before that" (
  steps: Steps,
) {
  set_time_limit(5m)
  with_server(() => {
    var history = History()
    for step in steps { history.follow(step) }

    // The first acceptance may move accounts, and the second then seldom does.
    for _ in 0..2 {
      for _ in 0..2 { history.follow(:propose) }
      expect history.team.status_of(history.made[history.made.size - 1].path) == "open"
      for index in reverse 0..history.made.size { history.accept(index) }
    }
  })
}
