// Plays a drawn history on the server and on the model. A request has to succeed exactly when the
// model allows it, and after each one the server has to show what the model does.
//
// In history/, model.tests has the rules, steps.tests draws and sends the requests,
// comparisons.tests reads the replies, and outcomes.tests counts what a history has met.
import keys
import server/scenarios
import ./history/comparisons {
  expect_boxes, expect_earlier_hires, expect_minimums_served, expect_no_quota_exceeded,
  expect_plans, expect_rents, expect_stock, expect_wary_plans, get,
}
import ./history/model { Port }
import ./history/steps { History }
import ./scene { with_server }

with scenarios
with Keys, keys.KeyChecks = scene.keys_for_server()

fn play(edit history: History, steps: Int) {
  for step in 1..=steps {
    history.take_step()
    line = history.line
    if step % 20 == 0 {
      expect_rents(line)
      expect_earlier_hires(line, history.earlier_hires)
    }

    expect_no_quota_exceeded(line)
    expect_minimums_served(line)
    expect_boxes(line)
    plans = get("/plan")
    expect_plans(line, plans)
    history.seen.note_plans(line, plans)
    if line.boxes.any(box => box.expected is not none) {
      wary = get("/plan?count_expected=false")
      expect_wary_plans(line, wary, plans)
      history.seen.note_wary_plans(wary, plans)
    }

    for port in Port.all { expect_stock(line, port) }
  }
}

test "the server agrees with the model through a drawn history" (seed: u32) {
  set_time_limit(10m)
  with_server(() => {
    var history = History.begin(seed)
    play(edit history, 100)
  })
}

test "a long history meets the successes and refusals that matter" {
  set_time_limit(10m)
  with_server(() => {
    var history = History.begin(2027)
    for _ in 0..40 {
      play(edit history, 100)
      if history.seen.missing().is_empty() { break }
    }

    expect history.seen.missing() == []
  })
}
