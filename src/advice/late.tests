import ../samples { a_repair, a_yard, an_empty, an_incoming, in_days }

test "a box is late the day after it was to be ready, whether it's incoming, a repair or ordered back" {
  empties: List<Empty> = [an_empty("sound"), a_repair("today", 0), a_repair("dented", -1)]
  yard =
    a_yard(empties, [], [], [an_incoming("EAST", 0), an_incoming("EAST", -1, is_damaged: true)])
  order = OpenOrder { id: 1, ordered_on: in_days(-9), box: a_repair("ordered", -2) }
  expect late_boxes(yard, [order]).map(late => late.number) == ["ordered", "coming", "dented"]
}
