// The quotas that the plan leaves unused at a port, and why.
import json { Json }
import time { Date }
import ../savings { Horizon }
import ../stock { Empty }
import ../yard { Quota, Yard }
import ./proposals { Proposal, numbers_of }

// Why a lessor's other empties at the port don't fill its quota. Each is counted once, under the
// first of these that fits.
pub data Kept {
  not_worth_returning: Int = 0,
  minimum_ends_this_month: Int = 0,  // A later plan may still use the quota for these.
  minimum_ends_later: Int = 0,
  not_spare: Int = 0,
}

pub spec fn Kept.total(self) -> Int {
  @not_worth_returning + @minimum_ends_this_month + @minimum_ends_later + @not_spare
}

// A quota that has places left even if every proposal is followed.
pub data Lapse {
  lessor: Text,
  quota: Int,
  accepted: Int,
  ordered: Int,
  proposed: Int,
  unused: Int,
  kept: Kept,
}

pub Lapse is Json

pub spec fn places_left(quota: Quota, lessor: Text, proposals: [Proposal]) -> Int {
  proposed = proposals.count(proposal => proposal.lessor == lessor)
  quota.boxes - quota.accepted - quota.ordered - proposed
}

pub fn lapses(yard: Yard, proposals: [Proposal], horizon: Horizon) -> List<Lapse> {
  // A quota is listed if and only if it has places left, and then with just that many.
  claim every lessor, quota in yard.quotas {
    result.any(lapse => lapse.lessor == lessor) == (places_left(quota, lessor, proposals) > 0)
  }

  claim every lapse in result {
    yard.quotas.get(lapse.lessor) is some(quota)
      and lapse.unused == places_left(quota, lapse.lessor, proposals)
      and lapse.quota == quota.boxes
      and lapse.accepted == quota.accepted
      and lapse.ordered == quota.ordered
      and lapse.accepted + lapse.ordered + lapse.proposed + lapse.unused == lapse.quota
  }

  claim every lessor: Text { result.count(lapse => lapse.lessor == lessor) <= 1 }

  // Each of the lessor's empties that stays is counted under one reason.
  claim every lapse in result {
    lapse.kept.total() == yard.empties.count(
      box => box.lessor == lapse.lessor and not numbers_of(proposals).has(box.number)
    )
  }

  chosen = numbers_of(proposals)
  yard.quotas.filter_map((lessor, quota) => {
    proposed = proposals.count(proposal => proposal.lessor == lessor)
    unused = quota.room() - proposed
    if unused <= 0 { return none }

    others = yard.empties.filter(box => box.lessor == lessor and not chosen.has(box.number))
    Lapse {
      lessor,
      quota: quota.boxes,
      accepted: quota.accepted,
      ordered: quota.ordered,
      proposed,
      unused,
      kept: why_kept(others, quota, yard.today, horizon),
    }
  })
}

fn why_kept(boxes: [Empty], quota: Quota, today: Date, horizon: Horizon) -> Kept {
  claim result.total() == boxes.size

  month_end = today.year_month().last_day()
  var kept = Kept {}
  for box in boxes {
    if savings.saving(box, quota, horizon) <= 0 {
      kept.not_worth_returning += 1
    } else if box.hire.minimum_days_left(month_end) > 0 {
      kept.minimum_ends_later += 1
    } else if box.hire.minimum_days_left(today) > 0 {
      kept.minimum_ends_this_month += 1
    } else {
      kept.not_spare += 1
    }
  }

  kept
}
