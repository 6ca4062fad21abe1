// The equipment manager's list for today. Asking for it saves nothing and holds nothing.
import error
import json { Json }
import time { Date }
import server/db { Tx }
import server/http
import server/verbs { Verbs }
import ./access { Manager }
import ./advice { Lapse, Proposal }
import ./choice { Horizon }
import ./inventory
import ./places
import ./terms { Code, Usd }
import ./yard { Yard }

pub fn add_routes(edit router: http.Router<Text>) {
  // A plan reads every empty in the fleet.
  router.with(http.Options { cpu: 5s }, group => group.read("GET /plan", show_plan))
}

data Question is http.Query { port: Code? = none, horizon_days: Horizon = 90 }

data PortPlan is Json { port: Text, saving: Usd, returns: List<Proposal>, lapsing: List<Lapse> }

data Plan is Json {
  date: Date,
  quotas_end_on: Date,
  horizon_days: Int,
  saving: Usd,
  ports: List<PortPlan>,
}

fn show_plan(manager: Manager, request: http.Request, question: Question) -> Plan {
  (today, horizon) = (terms.today(), question.horizon_days)
  yards = db.snapshot(tx => {
    ports_to_plan(edit tx, manager, question.port, today)
      .map(port => { (port, inventory.yard_at(edit tx, manager, port, today)) })
  })

  ports = request.compute(() => yards.map(((port, yard)) => plan_port(port, yard, horizon)))
  Plan {
    date: today,
    quotas_end_on: today.year_month().last_day(),
    horizon_days: horizon,
    saving: ports.sum(port => port.saving),
    ports,
  }
}

// Returns the port that was asked for, or else each that has a quota this month.
fn ports_to_plan(edit tx: Tx, manager: Manager, wanted: Str?, today: Date) -> List<Text> {
  if wanted is some(port) {
    if not places.has_port(edit tx, port) { fail error.not_found("that isn't a known port") }
    return [port]
  }

  tx.all<Text>("""
    select distinct port from {access.quotas_for(manager)}
    where month = {today.year_month()} order by port
    """)
}

fn plan_port(port: Str, yard: Yard, horizon: Horizon) -> PortPlan {
  returns = advice.proposals_for(yard, horizon)
  lapsing = advice.lapses(yard, returns, horizon)
  PortPlan { port, saving: returns.sum(proposal => proposal.saving), returns, lapsing }
}
