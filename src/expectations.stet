// The boxes that a depot expects to have empty, and the damaged empties that it expects to have
// repaired. Expecting one isn't a movement, though a movement can end it.
import error
import json { Json }
import time { Date }
import server/db { Tx }
import server/http
import server/verbs { Verbs }
import ./access { AtDepot }
import ./containers { Container }
import ./inputs { NoFields }
import ./terms { BoxNumber }
import ./whereabouts { Unfit }

pub fn add_routes(edit router: http.Router<Text>) {
  router.change("POST /depots/:depot/expected", expect_boxes)
  router.change("POST /depots/:depot/expected/:number/cancel", cancel_expectation)
}

const most_days_ahead = 365

data Notice is Json { containers: List<BoxNumber>, ready_on: Date }
data Noted is Json { containers: List<Container> }

// If any box is refused, none is recorded. A later day is taken even if it leaves the depot short.
fn expect_boxes(caller: AtDepot, edit tx: Tx, notice: Notice) -> Noted {
  numbers = notice.containers
  _ = containers.check_list(numbers)
  if not (0 <= time.days_between(terms.today(), notice.ready_on) <= most_days_ahead) {
    fail error.with_field(
      error.bad_request("must be from today to {most_days_ahead} days ahead"),
      "ready_on",
    )
  }

  on_hire = containers.find_on_hire(edit tx, numbers)
  for number in numbers {
    box = on_hire.get(number) else fail refuse(numbers, number, :not_available)
    if box.state().unfit_to_expect(caller.depot) is some(unfit) {
      fail refuse(numbers, number, unfit)
    }
  }

  tx.must_change("""
    update {access.expectable_at(caller)}
    set expected_at = {caller.depot}, ready_on = {notice.ready_on}
    where number = any({numbers}) and returned_on is null
    """)
  saved = containers.find_on_hire(edit tx, numbers)
  Noted { containers: numbers.map(number => saved[number]) }
}

fn refuse(numbers: [BoxNumber], number: Str, unfit: Unfit) -> error.Error {
  containers.blame(numbers, number, error.conflict("{unfit.reason}", code: "{unfit}"))
}

// It's taken even if it leaves the depot short.
fn cancel_expectation(caller: AtDepot, edit tx: Tx, number: BoxNumber, _: NoFields) -> Container {
  box = error.found(containers.find(edit tx, number))
  if not box.state().is_expected_at(caller.depot) {
    fail error.not_found("this depot doesn't expect that container")
  }

  tx.must_change(
    "update {access.expectable_at(caller)} set expected_at = null, ready_on = null where id = {box.id}"
  )
  Container { ..box, expected_at: none, ready_on: none }
}
