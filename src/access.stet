// Who is calling, and which rows they may reach. A statement takes each table from one of these
// functions, and each asks for the caller that it needs, so a handler can't forget the check.

import error
import json { Json }
import keys
import sql { Row }
import server/auth
import server/db { Tx }
import server/http { MaybeStaff, Staff }
import server/row_ids
import server/tables
import server/verbs
import ./terms { Code }

// ## Callers
// A handler's first parameter is a SignedIn, for anyone with an account, a Manager or an AtDepot.

// In order of rank, since the library knows a role by its number.
pub type Role = clerk | manager
pub Role is Json
pub Role is Row

pub type Manager = Staff<Text>

// The first migration adds this account, which is a manager.
pub const admin_id = 1

data TokenOwner is Row { id: Int, role: Role }

// The admin's token is a setting. Every other is stored, as its hash.
pub fn sign_in(request: http.SignInRequest, admin_token: keys.Key) -> auth.SignIn<Text> {
  proof = auth.verify_key("ADMIN_TOKEN", request.bearer(), admin_token) catch e {
    return auth.key_unavailable(e)
  }

  if proof is not none {
    return auth.by_proof_lookup(proof, _ => :found("{admin_id}", Int(Role.manager)))
  }

  auth.by_hash(request.bearer(), hash => {
    owner = Accounts.whole().find_by_token<TokenOwner>("token_hash", hash) else return :unknown
    :found("{owner.id}", Int(owner.role))
  })
}

// Someone who may record what happens at the path's :depot, which is its clerk or any manager.
pub check AtDepot {
  pub readonly depot: Text,
  pub readonly account_id: Int,
  pub readonly manager: Manager?,
}

data InDepot { depot: Code }
data Posting is Row { id: Int, role: Role, depot: Text? }

pub AtDepot is verbs.Caller<Text> {
  checks = ["manager, or this depot's clerk"]

  fn admit(take by: MaybeStaff<Text>, given: InDepot, edit tx: Tx) -> AtDepot {
    depot = error.found(tx.one<Text>("select code from {depots()} where code = {given.depot}"))
    account = tx.one<Posting>("select * from {Accounts.readable(by.caller.owner())}")
      else fail error.forbidden()
    if account.role is not :manager and account.depot != some(depot) {
      fail error.forbidden("that isn't your depot")
    }

    AtDepot { depot, account_id: account.id, manager: by.staff }
  }
}

// ## Tables
// All of the rows are the one shipping line's. A line for `row_ids.Table` allows an `Id` of that
// table, which a change's reply needs beside any text that it shows.

pub type Accounts {}

Accounts is tables.OfMember {
  name = "account"
  member_column = "id"
}

pub fn accounts_for(manager: Manager) -> sql.Writable<Accounts, sql.Everyone> {
  Accounts.whole().for_staff(manager)
}

pub type Ports {}
Ports is tables.Shared { name = "port" }

pub Ports is row_ids.Table {
  fn column() -> row_ids.Column { Ports.whole().ids_in("code") }
}

pub fn ports() -> sql.Rows<Ports> { Ports.rows().read_only() }
pub fn ports_for(_: Manager) -> sql.Writable<Ports, sql.Everyone> { Ports.rows() }

pub type Depots {}
Depots is tables.Shared { name = "depot" }

pub Depots is row_ids.Table {
  fn column() -> row_ids.Column { Depots.whole().ids_in("code") }
}

pub fn depots() -> sql.Rows<Depots> { Depots.rows().read_only() }
pub fn depots_for(_: Manager) -> sql.Writable<Depots, sql.Everyone> { Depots.rows() }

pub type Lessors {}
Lessors is tables.Shared { name = "lessor" }

pub Lessors is row_ids.Table {
  fn column() -> row_ids.Column { Lessors.whole().ids_in("code") }
}

pub fn lessors() -> sql.Rows<Lessors> { Lessors.rows().read_only() }
pub fn lessors_for(_: Manager) -> sql.Writable<Lessors, sql.Everyone> { Lessors.rows() }

pub type Leases {}
Leases is tables.Shared { name = "lease" }

pub Leases is row_ids.Table {
  fn column() -> row_ids.Column { Leases.whole().ids_in("code") }
}

// Only managers see what the line pays.
pub fn leases_for(_: Manager) -> sql.Writable<Leases, sql.Everyone> { Leases.rows() }

pub data LeaseLabel is Row { code: Text, lessor: Text, box_type: Text }

pub fn lease_labels() -> sql.Rows<LeaseLabel> {
  "select code, lessor, box_type from {Leases.rows()}"
}

pub type Containers {}
Containers is tables.Shared { name = "container" }

pub Containers is row_ids.Table {
  Key = Int
  fn column() -> row_ids.Column { Containers.whole().ids_in("id") }
}

pub fn containers() -> sql.Rows<Containers> { Containers.rows().read_only() }
pub fn containers_for(_: Manager) -> sql.Writable<Containers, sql.Everyone> { Containers.rows() }

// A depot can't change a box that's in another, or put one there.
pub fn containers_at(caller: AtDepot) -> sql.Writable<Containers, sql.Everyone> {
  Containers.rows().restrict_to("depot is null or depot = {caller.depot}")
}

// Nor can it expect or cancel a box that another depot expects, or expect one in another's name.
pub fn expectable_at(caller: AtDepot) -> sql.Writable<Containers, sql.Everyone> {
  containers_at(caller).restrict_to("expected_at is null or expected_at = {caller.depot}")
}

pub type Movements {}
Movements is tables.Shared { name = "movement" }

pub fn movements() -> sql.Rows<Movements> { Movements.rows().read_only() }

pub fn movements_at(caller: AtDepot) -> sql.Writable<Movements, sql.Everyone> {
  Movements.rows().restrict_to("depot = {caller.depot}")
}

pub type Bookings {}
Bookings is tables.Shared { name = "booking" }

pub Bookings is row_ids.Table {
  fn column() -> row_ids.Column { Bookings.whole().ids_in("code") }
}

pub fn bookings() -> sql.Rows<Bookings> { Bookings.rows().read_only() }
pub fn bookings_for(_: Manager) -> sql.Writable<Bookings, sql.Everyone> { Bookings.rows() }

pub fn bookings_at(caller: AtDepot) -> sql.Writable<Bookings, sql.Everyone> {
  Bookings.rows().restrict_to("depot = {caller.depot}")
}

pub type Quotas {}
Quotas is tables.Shared { name = "quota" }

pub Quotas is row_ids.Table {
  Key = Int
  fn column() -> row_ids.Column { Quotas.whole().ids_in("id") }
}

pub fn quotas_for(_: Manager) -> sql.Writable<Quotas, sql.Everyone> { Quotas.rows() }

pub data QuotaLimit is Row { id: Int, month: Text, lessor: Text, boxes: Int }

// The quotas of the depot's port, without their fees.
pub fn quota_limits_at(caller: AtDepot) -> sql.Rows<QuotaLimit> {
  """
    select quota.id, month, lessor, boxes
    from {Quotas.rows()} join {depots()} on depot.port = quota.port where depot.code = {caller.depot}
    """
}

pub type Returns {}
Returns is tables.Shared { name = "hand_back" }

pub Returns is row_ids.Table {
  Key = Int
  fn column() -> row_ids.Column { Returns.whole().ids_in("id") }
}

pub fn returns() -> sql.Rows<Returns> { Returns.rows().read_only() }
pub fn returns_for(_: Manager) -> sql.Writable<Returns, sql.Everyone> { Returns.rows() }

pub fn returns_at(caller: AtDepot) -> sql.Writable<Returns, sql.Everyone> {
  Returns.rows().restrict_to("depot = {caller.depot}")
}
