// The routes for customer accounts.
import error
import json { Json }
import time
import server/http { Request, Response }
import server/verbs { Verbs }
import ./access { Analyst, Director, Planner }
import ./book { Account, Id, Refusal, Row }
import ./refusals { check_account_exists, check_on_roster }
import ./state { database }

pub fn add_routes(edit router: http.Router<Text>) {
  router.read("GET /accounts", list)
  router.read("GET /accounts/:id", show)
  router.write("DELETE /accounts/:id", remove)
  router.with(http.Options { max_body: 32 << 20, cpu: 10s }, group => {
    group.write("POST /accounts", upload)
    group.write("PUT /accounts/:id/parent", acquire)
    group.write("PUT /accounts/:id/owner", transfer)
  })
}

data AccountView is Json {
  id: Text,
  name: Text,
  region: Text,
  workload: Int,
  owner: Text,
  parent: Text?,
  deal_closes: time.Date?,
}

fn view(id: Str, account: Account) -> AccountView {
  Account { name, region, workload, owner, parent, deal_closes } = account
  AccountView { id, name, region, workload, owner, parent, deal_closes }
}

type PageSize = Int where 1 <= it <= 1_000
data Wanted is http.Query { owner: Id? = none, from: Text = "", limit: PageSize = 100 }
data AccountPage is Json { accounts: List<AccountView>, next: Text? }

fn list(_: Planner, request: Request, wanted: Wanted) -> AccountPage {
  database.read(request, state => {
    page = match wanted.owner {
      some(owner) => state.accounts
        .all_with_key(it => it.owner, owner)
        .page(wanted.from, wanted.limit, (id, account) => view(id, account))
      none =>
        state.accounts.all().page(wanted.from, wanted.limit, (id, account) => view(id, account))
    }

    AccountPage { accounts: page.items, next: page.next }
  })
}

fn show(_: Planner, id: Str) -> AccountView {
  view(id, error.found(database.state().accounts.get(id)))
}

// This is the shape of every other error, with the account that's at fault.
data RefusalView is Json { error: Text, message: Text, account: Text }

fn refuse(refusal: Refusal) -> Response {
  Refusal { reason, account } = refusal
  body = RefusalView { error: reason.name, message: reason.message, account }
  http.json(reason.status, json.encode(body))
}

data Upload is Json { accounts: List<Row> }
data Uploaded is Json { added: Int, updated: Int }

fn upload(analyst: Analyst, request: Request, sent: Upload) -> Response {
  if sent.accounts.size > book.max_accounts { fail error.new(413, "that's too many accounts") }

  database.write(request, analyst.by, (state, _) => {
    uploaded = book.read_upload(state.book(), sent.accounts) catch e { return refuse(e) }
    updated = uploaded.count((id, _) => state.accounts.has(id))
    state.save_accounts(uploaded)
    http.json_of(200, Uploaded { added: uploaded.size - updated, updated })
  })
}

data Acquisition is Json { parent: Id }
data Acquired is Json { accounts: List<AccountView> }

// An upload can't join two owners' accounts in one family, since one of them has to change owner.
fn acquire(director: Director, request: Request, id: Id, sent: Acquisition) -> Response {
  database.write(request, director.by, (state, tx) => {
    check_account_exists(state, id)
    acquired = state.acquire(id, sent.parent, time.date(tx.now)) catch e { return refuse(e) }
    http.json_of(200, Acquired {
      accounts: acquired.map((member, account) => view(member, account)),
    })
  })
}

data Transfer is Json { owner: Id }

// Revisions need to know of a transfer, but this doesn't record it. The State's `add_to_change`
// runs after every change, and detects and records one that's a transfer, whichever route made it.
// See `count_change` in state/staleness.stet.
fn transfer(director: Director, request: Request, id: Id, sent: Transfer) -> Response {
  database.write(request, director.by, (state, tx) => {
    check_account_exists(state, id)
    check_on_roster(state, sent.owner)
    family = state.transfer(id, sent.owner, time.date(tx.now)) catch e { return refuse(e) }
    http.json_of(200, view(id, family[id]))
  })
}

// This is the director's, or an analyst could change an owner by removing the account and
// uploading it again.
fn remove(director: Director, request: Request, id: Id) -> Response {
  database.write(request, director.by, (state, tx) => {
    account = error.found(state.accounts.get(id))
    if state.must_stay(account, time.date(tx.now)) {
      return refuse(Refusal { reason: :deal_closing, account: id })
    }

    if state.accounts.count_by(it => it.parent, id) > 0 {
      return refuse(Refusal { reason: :has_subsidiaries, account: id })
    }

    state.remove_account(id)
    http.empty(204)
  })
}
