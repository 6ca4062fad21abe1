// The equipment manager's list for today. Asking for it saves nothing and holds nothing.
import error
import json { Json }
import time { Date }
import server/db { Tx }
import server/http
import server/verbs { Verbs }
import ./access { Manager }
import ./advice { Lapse, OpenOrder, Proposal, Warning }
import ./choice { Horizon }
import ./inventory
import ./places
import ./terms { Code, Usd }
import ./yard { Yard }

pub fn add_routes(edit router: http.Router<Text>) {
  // A plan reads every empty in the fleet.
  router.with(http.Options { cpu: 5s }, group => group.read("GET /plan", show_plan))
}

data Question is http.Query { port: Code? = none, horizon_days: Horizon = 90 }

data PortPlan is Json {
  port: Text,
  saving: Usd,
  returns: List<Proposal>,
  lapsing: List<Lapse>,
  warnings: List<Warning>,
}

data Plan is Json {
  date: Date,
  quotas_end_on: Date,
  horizon_days: Int,
  saving: Usd,
  ports: List<PortPlan>,
}

data PortFacts { port: Text, yard: Yard, orders: List<OpenOrder> }

fn show_plan(manager: Manager, request: http.Request, question: Question) -> Plan {
  (today, horizon) = (terms.today(), question.horizon_days)
  facts = db.snapshot(tx => {
    ports_to_plan(edit tx, manager, question.port, today).map(port => PortFacts {
      port,
      yard: inventory.yard_at(edit tx, manager, port, today),
      orders: open_orders_at(edit tx, port),
    })
  })

  ports = request.compute(() => facts.map(each_port => each_port.plan(horizon)))
  Plan {
    date: today,
    quotas_end_on: today.year_month().last_day(),
    horizon_days: horizon,
    saving: ports.sum(port => port.saving),
    ports,
  }
}

// Returns the port that was asked for, or else each that has a quota this month or an open order.
fn ports_to_plan(edit tx: Tx, manager: Manager, wanted: Str?, today: Date) -> List<Text> {
  if wanted is some(port) {
    if not places.has_port(edit tx, port) { fail error.not_found("that isn't a known port") }
    return [port]
  }

  tx.all<Text>("""
    select distinct port from {access.quotas_for(manager)}
    where month = {today.year_month()}
      or id in (select quota_id from {access.returns()} where status = 'ordered')
    order by port
    """)
}

fn open_orders_at(edit tx: Tx, port: Str) -> List<OpenOrder> {
  tx.all<OpenOrder>("""
    select hand_back.id, number, hand_back.depot, box_type, ordered_on
    from {access.returns()}
      join {access.depots()} on depot.code = hand_back.depot
      join {access.containers()} on container.id = hand_back.container_id
      join {access.lease_labels()} label on label.code = container.lease
    where status = 'ordered' and depot.port = {port}
    order by hand_back.id
    """)
}

fn PortFacts.plan(self, horizon: Horizon) -> PortPlan {
  returns = advice.proposals_for(@yard, horizon)
  PortPlan {
    port: @port,
    saving: returns.sum(proposal => proposal.saving),
    lapsing: advice.lapses(@yard, returns, horizon),
    warnings: advice.warnings(@yard, @orders),
    returns,
  }
}
