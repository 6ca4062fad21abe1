// The shipping line as plain lists, with the rules as SPEC.md and NOTES.md give them. history.tests
// compares the server with it, so it shares no code with the server.
import time { Date }

pub type Cents = Int

pub table Port | code: Str {
  rotterdam    | "NLRTM"
  hamburg      | "DEHAM"
}

pub table Depot | code: Str | port: Port {
  east          | "EAST"    | :rotterdam
  elbe          | "ELBE"    | :hamburg
  west          | "WEST"    | :rotterdam
}

pub type Kind = dry_20 | reefer_20

pub table Lease | code: Str | lessor: Str | kind: Kind | daily_rent: Cents | minimum_days: Int {
  cheap         | "CHEAP"   | "ACME"      | :dry_20    | 100               | 30
  dear          | "DEAR"    | "BOLT"      | :dry_20    | 250               | 30
  cold          | "COLD"    | "ACME"      | :reefer_20 | 400               | 45
}

// A box's latest hire. It's away if it has neither a depot nor a day of return.
pub data Container {
  serial: Int,
  lease: Lease,
  hired_on: Date,
  depot: Depot? = none,
  is_laden: Bool = false,
  repair_cost: Cents? = none,
  returned_on: Date? = none,
}

pub type Standing = confirmed | tentative | canceled

pub data Booking { depot: Depot, kind: Kind, boxes: Int, collected: Int = 0, standing: Standing }

pub data Line { today: Date, boxes: List<Container> = [], bookings: List<Booking> = [] }

pub fn depots_of(port: Port) -> List<Depot> { Depot.all.filter(depot => depot.port == port) }

pub fn Line.empties(self, depots: [Depot]) -> List<Container> {
  @boxes.filter(box => box.depot is some(depot) and depots.has(depot) and not box.is_laden)
}

pub fn Line.sound(self, depots: [Depot], kind: Kind) -> Int {
  @empties(depots).count(box => box.lease.kind == kind and box.repair_cost is none)
}

pub fn Line.booked(self, depots: [Depot], kind: Kind) -> Int {
  @bookings
    .filter(
      booking => booking.standing is :confirmed
        and booking.kind == kind
        and depots.has(booking.depot)
    )
    .sum(booking => booking.boxes - booking.collected)
}
