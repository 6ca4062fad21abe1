// Where a box is and what state it's in, and how each event at a depot changes that.
import time { Date }
import ./terms { Charge }

pub data Stay { depot: Text, is_laden: Bool }
pub type Place = depot(Stay) | away | returned(Date)

// The depot expects the box to be empty there from that day, or sound if it's a damaged empty.
pub data Expectation { depot: Text, ready_on: Date }

// A box is damaged if it has a repair cost. That goes with it from one depot to the next.
pub data State { place: Place, repair_cost: Charge? = none, expectation: Expectation? = none }

pub type Event =
  | arrived(is_laden: Bool)
  | left
  | emptied
  | damaged(Charge)
  | repaired
  | accepted(Date)

pub table Refusal  | reason: Literal {
  returned         | "that container is back with its lessor"
  at_another_depot | "that container hasn't left another depot"
  already_here     | "that container is at this depot already"
  not_here         | "that container hasn't arrived at this depot"
  not_laden        | "that container is empty already"
  not_empty        | "that container is laden"
  not_damaged      | "that container isn't damaged"
}

pub fn State.is_at(self, depot: Str) -> Bool { @place is :depot(stay) and stay.depot == depot }

pub fn State.is_expected_at(self, depot: Str) -> Bool {
  @expectation is some(expectation) and expectation.depot == depot
}

pub spec fn State.is_empty(self) -> Bool { @place is :depot(stay) and not stay.is_laden }

// A box that a depot is counting on isn't also a sound empty, in another depot or back with its
// lessor.
pub spec fn State.counts_once(self) -> Bool {
  expectation = @expectation else return true
  (@place is :away or @is_at(expectation.depot)) and not (@is_empty() and @repair_cost is none)
}

// Returns the box's state once `event` has happened to it at `depot`.
pub fn State.after(self, depot: Str, event: Event) -> State {
  // A box can arrive if and only if it's away, so it's never at two depots.
  claim if event is :arrived(_) { succeeds == (@place is :away) }

  // Only the depot that has a box can record anything else about it, and it can always let it go.
  claim if succeeds and event is not :arrived(_) { @place is :depot(stay) and stay.depot == depot }
  claim if event is :left and @is_at(depot) { succeeds }

  // No event moves a box but these three, and a returned box stays returned.
  claim if succeeds {
    match event {
      :left => result.place is :away
      :accepted(day) => result.place == :returned(day)
      else => result.place is :depot(stay) and stay.depot == depot
    }
  }

  claim if @place is :returned(_) { fails }

  // A box's load is what it arrived with, until it's emptied.
  claim if succeeds and result.place is :depot(stay) {
    match event {
      :arrived(is_laden) => stay.is_laden == is_laden
      :emptied => not stay.is_laden
      else => @place is :depot(before) and stay.is_laden == before.is_laden
    }
  }

  // Its damage is the latest estimate, wherever it goes, until it's repaired.
  claim if succeeds {
    match event {
      :damaged(cost) => result.repair_cost == some(cost)
      :repaired => result.repair_cost is none
      else => result.repair_cost == @repair_cost
    }
  }

  // The depot that has a box is refused only what can't have happened.
  claim if @place is :depot(stay) and stay.depot == depot {
    match event {
      :arrived(_) => fails
      :left | :damaged(_) => succeeds
      :emptied => succeeds == stay.is_laden
      :repaired => succeeds == (@repair_cost is not none)
      :accepted(_) => succeeds == not stay.is_laden
    }
  }

  // A customer's cargo never goes to a lessor.
  claim if succeeds and result.place is :returned(_) {
    @place is :depot(stay) and not stay.is_laden
  }

  // A box stays expected, for the same day, until it's emptied, arrives empty or arrives at another
  // depot. A damaged empty does until it's repaired or leaves the depot.
  claim if succeeds {
    match event {
      :emptied | :arrived(false) | :accepted(_) => result.expectation is none
      :repaired | :left if @is_empty() => result.expectation is none
      :arrived(true) if not @is_expected_at(depot) => result.expectation is none
      else => result.expectation == @expectation
    }
  }

  claim if succeeds and @counts_once() { result.counts_once() }

  stay = match @place {
    :returned(_) => fail Refusal.returned
    :away => {
      :arrived(is_laden) = event else fail Refusal.not_here
      expectation = if is_laden and @is_expected_at(depot) { @expectation } else { none }
      return State { ..self, place: :depot(Stay { depot, is_laden }), expectation }
    }
    :depot(current) => current
  }

  if stay.depot != depot { fail Refusal.at_another_depot }

  expectation_if_laden = if stay.is_laden { @expectation } else { none }
  match event {
    :arrived(_) => fail Refusal.already_here
    :left => State { ..self, place: :away, expectation: expectation_if_laden }
    :emptied if not stay.is_laden => fail Refusal.not_laden
    :emptied => State { ..self, place: :depot(Stay { depot, is_laden: false }), expectation: none }
    :damaged(cost) => State { ..self, repair_cost: cost }
    :repaired if @repair_cost is none => fail Refusal.not_damaged
    :repaired => State { ..self, repair_cost: none, expectation: expectation_if_laden }
    :accepted(_) if stay.is_laden => fail Refusal.not_empty
    :accepted(day) => State { ..self, place: :returned(day), expectation: none }
  }
}

pub table Unfit      | reason: Literal {
  expected_elsewhere | "is expected at another depot"
  not_available      | "isn't away, or laden or damaged in this depot"
}

// Returns why `depot` can't expect the box, if it can't.
pub fn State.unfit_to_expect(self, depot: Str) -> Unfit? {
  spec is_taken = @expectation is some(earlier) and earlier.depot != depot
  spec is_coming =
    @place is :away or @is_at(depot) and (not @is_empty() or @repair_cost is not none)
  claim (result is none) == (is_coming and not is_taken)
  claim (result is some(:expected_elsewhere)) == is_taken
  claim if result is none {
    every ready_on: Date {
      State { ..self, expectation: Expectation { depot, ready_on } }.counts_once()
    }
  }

  if @expectation is not none and not @is_expected_at(depot) { return :expected_elsewhere }
  match @place {
    :away => none
    :depot(stay) if stay.depot == depot and (stay.is_laden or @repair_cost is not none) => none
    :depot(_) | :returned(_) => :not_available
  }
}
