// The boxes that the plan hands back at a port. The search chooses them, and the proved checks pass
// them.
import json { Json }
import ../ceiling
import ../choice
import ../savings { Horizon, saved_by }
import ../stock { Empty }
import ../terms { BoxType, Usd }
import ../yard { Yard, is_allowed }

pub data Proposal {
  number: Text,
  depot: Text,
  lessor: Text,
  box_type: BoxType,
  rent_saved: Usd,
  repair_cost: Usd,
  return_fee: Usd,
  saving: Usd,
}

pub Proposal is Json

pub fn numbers_of(proposals: [Proposal]) -> Set<Text> {
  // The plan is checked by these numbers, so a box that was left out would go back unchecked.
  claim every number: Text {
    result.has(number) == proposals.any(proposal => proposal.number == number)
  }

  Set.of(proposals.map(proposal => proposal.number))
}

// The proposal shows this box, with its own rent and repair cost and its own lessor's fee.
pub spec fn describes(proposal: Proposal, yard: Yard, box: Empty, horizon: Horizon) -> Bool {
  proposal.number == box.number
    and proposal.depot == box.depot
    and proposal.lessor == box.lessor
    and proposal.box_type == box.box_type
    and proposal.rent_saved.units == box.hire.daily_rent.units * horizon
    and proposal.repair_cost == (box.repair_cost else 0)
    and yard.quotas.get(box.lessor) is some(quota)
    and proposal.return_fee == quota.return_fee
    and proposal.saving.units
      == proposal.rent_saved.units - proposal.repair_cost.units - proposal.return_fee.units
}

// Returns the boxes to hand back, with those that save the most first.
pub fn proposals_for(yard: Yard, horizon: Horizon) -> List<Proposal> {
  claim is_allowed(yard, numbers_of(result))
  claim every proposal in result { proposal.saving > 0 }
  claim every proposal in result {
    any box in yard.empties { describes(proposal, yard, box, horizon) }
  }

  // No box is listed twice, or the list's saving and its use of a quota would be overstated.
  claim every number: Text {
    result.count(proposal => proposal.number == number)
      <= yard.empties.count(box => box.number == number)
  }

  claim every at in 1..result.size { result[at - 1].saving >= result[at].saving }

  // No allowed list saves more, so this is only empty if there's nothing to be saved.
  claim every other: Set<Text> {
    if is_allowed(yard, other) {
      saved_by(yard, other, horizon) <= result.sum(proposal => proposal.saving.units)
    }
  }

  best = choice.best_returns(yard, horizon)
  var proposals =
    yard.empties.filter(box => best.numbers.has(box.number)).map(box => propose(yard, box, horizon))
  proposals.sort_by(proposal => -proposal.saving.units)

  // The choice is only tested, so the proved checks have the last word.
  if yard.objection(numbers_of(proposals)) is not none { panic("the choice breaks a rule") }
  if proposals.any(proposal => proposal.saving <= 0) { panic("a chosen box saves nothing") }

  saved = proposals.sum(proposal => proposal.saving.units)
  if saved < ceiling.most_saved(yard, horizon, best.prices) {
    panic("the choice may not be the best")
  }

  proposals
}

fn propose(yard: Yard, box: Empty, horizon: Horizon) -> Proposal {
  claim result.saving == result.rent_saved - result.repair_cost - result.return_fee
  claim describes(result, yard, box, horizon)

  quota = yard.quotas.get(box.lessor) else panic("a box is only chosen under a quota")
  Proposal {
    number: box.number,
    depot: box.depot,
    lessor: box.lessor,
    box_type: box.box_type,
    rent_saved: savings.rent_saved(box, horizon),
    repair_cost: box.repair_cost else 0,
    return_fee: quota.return_fee,
    saving: savings.saving(box, quota, horizon),
  }
}
