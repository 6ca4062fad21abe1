// Lemmas that only serve other proofs, mostly the ceiling's.
part of yard

// The counted boxes are the incoming ones, and the repairs of those that stay.
proof fn repairs_add_to_the_rest(yard: Yard, staying: [Empty], pool: Pool, day: Date) {
  claim ready_by(pool, counted_with(yard, staying), day)
    == ready_by(pool, counted_with(yard, []), day)
      + staying.count(box => box.repair_cost is not none and can_fill(yard, box, pool, day))
}

// Taking boxes away never lowers what's needed, and never ends a shortage.
pub proof fn returns_end_no_shortage(yard: Yard, chosen: Set<Text>, pool: Pool) {
  spec staying = yard.empties.filter(box => not chosen.has(box.number))
  claim needed_in(pool, yard.demands, counted_with(yard, staying)) >= must_keep(yard, pool)
  claim if is_short_with(yard, yard.empties, pool) { is_short_with(yard, staying, pool) }

  prove every day: Date {
    ready_by(pool, counted_with(yard, staying), day) <= ready_by(pool, counted_in(yard), day)
  } by {
    repairs_add_to_the_rest(yard, staying, pool, day)
    repairs_add_to_the_rest(yard, yard.empties, pool, day)
  }

  // So no day's gap has narrowed, and what's needed is the widest of them.
  stock.needed_is_the_widest_gap(pool, yard.demands, counted_in(yard))
  stock.needed_is_the_widest_gap(pool, yard.demands, counted_with(yard, staying))
}

// So the sound boxes that go are all beyond those that are needed.
pub proof fn only_spare_boxes_go(yard: Yard, chosen: Set<Text>, pool: Pool) {
  require is_allowed(yard, chosen)

  spec staying = yard.empties.filter(box => not chosen.has(box.number))
  spec needed = must_keep(yard, pool)
  claim min(sound_in(pool, staying), needed) == min(sound_in(pool, yard.empties), needed)

  returns_end_no_shortage(yard, chosen, pool)
}
