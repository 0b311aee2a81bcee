// This has notes at 0 and 640 ms, so it's tight after six hits.
const two_notes = Rhythm.from_grid(:school, "x...x...........")

fn wound(hits: Int) -> Tendril {
  var tendril = Tendril(two_notes, 0)
  for _ in 0..hits {
    if not tendril.has_held_a_phrase() { _ = tendril.tap(tendril.due) }
  }

  tendril
}

test "a tap hits within 120 ms of its note, on either side" {
  (at, is_hit) = each((519, false), (520, true), (760, true), (761, false))
  var tendril = wound(1)
  expect tendril.tap(at) == is_hit
  expect tendril.turns == (if is_hit { 2 } else { 0 })
}

test "a note can't be hit twice" {
  var tendril = wound(1)
  expect tendril.tap(630) and not tendril.tap(650)
  expect tendril.turns == 1
}

test "three phrases tighten it, and the fourth is held" {
  expect not wound(5).is_tight() and wound(6).is_tight() and wound(6).held.is_empty()
  expect not wound(7).has_held_a_phrase()
  expect wound(8).has_held_a_phrase() and wound(8).held == [7680, 8320]
}

test "each note that goes by costs a turn, until there are none" {
  var tendril = wound(4)
  tendril.pass_time(5240)
  expect tendril.turns == 4
  tendril.pass_time(5241)
  expect tendril.turns == 3
  tendril.pass_time(8000)
  expect tendril.turns == 1
  tendril.pass_time(60_000)
  expect tendril.turns == 0 and tendril.due == 61_440
}

test "a miss while holding lets go of the phrase" {
  var tendril = wound(7)
  if each(true, false) { _ = tendril.tap(8000) } else { tendril.pass_time(8500) }
  expect tendril.turns == 5 and tendril.held.is_empty()
}

test "someone who's always late hits both of two notes that are a step apart" {
  var tendril = Tendril(Rhythm.from_grid(:school, "xx.............."), 0)
  expect tendril.tap(100) and tendril.tap(260)
}

test "a tap between two notes shares with the earlier, or with the later if that one's taken" {
  (taps, left) = each<(List<Int>, Int)>(([160], 4), ([160, 470], 4), ([130, 160], 4), ([0, 160], 6))
  var tendril = Tendril(Rhythm.from_grid(:school, "x.x.....x......."), -5120)
  for _ in 0..6 { _ = tendril.tap(tendril.due) }
  for at in taps {
    tendril.pass_time(at)
    _ = tendril.tap(at)
  }

  tendril.pass_time(720)
  expect tendril.turns == left
}
