// Counts what a drawn history has met. One that never met these outcomes would agree with the model
// and show little.
import json
import server/scenarios { Reply }
import ./comparisons { cents_at, proposed_in }
import ./model { Line }

const outcomes: List<Text> = [
  "arrived ok",
  "arrived at_another_depot",
  "left ok",
  "emptied ok",
  "damaged ok",
  "repaired ok",
  "expect ok",
  "expect expected_elsewhere",
  "expect not_available",
  "stop expecting ok",
  "an expected box arrives laden",
  "an expected empty damaged",
  "an expected empty left",
  "an expected empty repaired",
  "a return that relies on an expected box",
  "a return that relies on a repair",
  "an expected empty is ordered back",
  "two late boxes",
  "rebook ok",
  "collected ok",
  "collected damaged",
  "collected not_empty",
  "collected wrong_type",
  "left set_aside",
  "quota refused",
  "order ok",
  "order in_minimum_period",
  "order needed_for_bookings",
  "order no_quota",
  "order over_quota",
  "order not_available",
  "cancel ok",
  "accept ok",
  "accept in a later month ok",
  "accept in a later month no_quota",
  "accept in a later month over_quota",
  "accept as of an earlier month ok",
  "accept a canceled order ok",
  "accept a canceled order not_open",
  "accept a canceled order not_latest",
  "accept a canceled order not_available",
  "accept a canceled order over_quota",
  "hire ok",
  "correct ok",
  "correct ordered_back",
  "a plan of three boxes",
  "a box that's free later",
  "warning needed_for_bookings",
  "warning loses_money",
  "warning over_quota",
  "warning from_an_earlier_month",
]

pub type Seen { met: Set<Text> = Set() }

pub fn Seen.new() -> Seen { Seen {} }
pub fn Seen.add(edit self, outcome: Str) { @met.add(outcome) }
pub fn Seen.missing(self) -> List<Text> { outcomes.filter(outcome => not @met.has(outcome)) }

// The outcome is the kind of request, followed by "ok" or the code of its refusal.
pub fn Seen.note_reply(edit self, request: Str, reply: Reply) {
  code = json.parse(reply.body).at("code").opt_text() else "refused"
  @add(if reply.status() is 200 | 201 { "{request} ok" } else { "{request} {code}" })
}

pub fn Seen.note_plans(edit self, line: Line, plans: json.Doc) {
  var unrepaired = copy line
  for edit box in unrepaired.boxes {
    if box.repair_cost is not none { box.expected = none }
  }

  for plan in plans.at("ports").items() {
    for warning in plan.at("warnings").items() { @add("warning {warning.at("concern").text()}") }
    if plan.at("free_later").items().count() > 0 { @add("a box that's free later") }
    if plan.at("late").items().count() > 1 { @add("two late boxes") }
    if not unrepaired.may_order(proposed_in(unrepaired, plan)) {
      @add("a return that relies on a repair")
    }
  }
}

pub fn Seen.note_wary_plans(edit self, wary: json.Doc, usual: json.Doc) {
  if cents_at(wary.root(), "saving") < cents_at(usual.root(), "saving") {
    @add("a return that relies on an expected box")
  }
}
