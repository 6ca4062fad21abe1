// The equipment manager's list for today. Asking for it saves nothing and holds nothing. Each of a
// port's lists is worked out by its own module in advice/.
import error
import json { Json }
import time { Date }
import server/db { Tx }
import server/http
import server/verbs { Verbs }
import ./access { Manager }
import ./advice/free_later { FreeLater, free_later }
import ./advice/lapses { Lapse, lapses }
import ./advice/late { Late, late_boxes }
import ./advice/proposals { Proposal, proposals_for }
import ./advice/warnings { Warning, warnings }
import ./inputs { Query, fields_of }
import ./inventory { PortFacts }
import ./places
import ./savings { Horizon }
import ./terms { Code, Usd }

pub fn add_routes(edit router: http.Router<Text>) {
  // A plan reads every empty in the fleet.
  router.with(http.Options { cpu: 5s }, group => group.read("GET /plan", show_plan))
}

// Any other query name is refused. `inputs.Query` says why the path is repeated.
pub const queries: List<Query> = [Query { path: "/plan", names: fields_of<Question> }]

// A query's Bool would also take such words as "no" and "1".
type TrueOrFalse = Text where it == "true" or it == "false", "must be true or false"

data Question is http.Query {
  port: Code? = none,
  horizon_days: Horizon = 90,
  count_expected: TrueOrFalse = "true",
}

data PortPlan is Json {
  port: Text,
  saving: Usd,
  returns: List<Proposal>,
  free_later: List<FreeLater>,
  lapsing: List<Lapse>,
  warnings: List<Warning>,
  late: List<Late>,
}

data Plan is Json {
  date: Date,
  quotas_end_on: Date,
  horizon_days: Int,
  saving: Usd,
  ports: List<PortPlan>,
}

fn show_plan(manager: Manager, request: http.Request, question: Question) -> Plan {
  (today, horizon) = (terms.today(), question.horizon_days)
  var facts = db.snapshot(tx => {
    ports_to_plan(edit tx, manager, question.port, today)
      .map(port => inventory.facts_at(edit tx, manager, port, today))
  })

  for edit each_port in facts {
    each_port.yard.counts_expected = question.count_expected == "true"
  }

  ports = request.compute(() => facts.map(each_port => plan_for(each_port, horizon)))
  Plan {
    date: today,
    quotas_end_on: today.year_month().last_day(),
    horizon_days: horizon,
    saving: ports.sum(port => port.saving),
    ports,
  }
}

// Returns the port that was asked for, or else each that has a quota this month or an open order.
fn ports_to_plan(edit tx: Tx, manager: Manager, wanted: Str?, today: Date) -> List<Text> {
  if wanted is some(port) {
    if not places.has_port(edit tx, port) { fail error.not_found("that isn't a known port") }
    return [port]
  }

  tx.all<Text>("""
    select port from {access.quotas_for(manager)} where month = {today.year_month()}
    union
    select port from {access.depots()}
    where code = any(array(select distinct depot from {access.returns()} where status = 'ordered'))
    order by port
    """)
}

fn plan_for(facts: PortFacts, horizon: Horizon) -> PortPlan {
  returns = proposals_for(facts.yard, horizon)
  PortPlan {
    port: facts.port,
    saving: returns.sum(proposal => proposal.saving),
    free_later: free_later(facts.yard, returns, horizon),
    lapsing: lapses(facts.yard, returns, horizon),
    warnings: warnings(facts.yard, facts.orders, horizon),
    late: late_boxes(facts.yard, facts.orders),
    returns,
  }
}
