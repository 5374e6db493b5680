import ./samples { hour }

const ordinary = Purpose { material: "PP", aging_c: 120, final_test: none }

fn into(oven: Name, at: Int) -> Move { Move { time: hour(at), oven } }
fn out(at: Int) -> Move { Move { time: hour(at), oven: none } }

test "moves that are entered late fall into place" {
  var strip = Strip.new(ordinary)
  for move in [into("A", 0), out(90), into("B", 50)] { expect strip.add_moves([move]) == 1 }
  expect strip.moves == [into("A", 0), into("B", 50), out(90)]
  expect strip.oven() is none
  expect strip.add_moves([into("B", 50)]) == 0
}

test "a run's moves are added loadings first, and withdrawn in the reverse order" {
  var strip = aged(ordinary)
  by_time = [out(5), into("A", 10)]
  expect strip.add_moves(by_time) fails RefusedMove { refusal: :removed_later, .. }

  in_order = by_time.sorted_by(move => move.loadings_first())
  expect strip.add_moves(in_order) == 2
  expect strip.withdraw_moves(in_order) fails RefusedMove { refusal: :has_removal, .. }
  strip.withdraw_moves(in_order.reversed())
  expect strip == aged(ordinary)
}

test "a strip can't be in two places, or leave an oven that it isn't in" {
  var strip = Strip.new(ordinary)
  for move in [into("A", 10), out(20)] { strip.add_move(move) }
  expect strip.add_move(each(into("B", 10), out(10), into("A", 20))) fails :move_differs
  expect strip.add_move(out(each(5, 30))) fails :not_in_an_oven
  expect strip.add_move(out(15)) fails :removed_later
}

test "a loading can't be withdrawn from under its removal, but it can be replaced" {
  var strip = Strip.new(ordinary)
  for move in [into("A", 0), out(10), into("A", 20), out(30)] { strip.add_move(move) }
  expect strip.withdraw_move(into("A", each(0, 20))) fails :has_removal

  strip.add_move(into("A", 22))
  strip.withdraw_move(into("A", 20))
  expect strip.moves == [into("A", 0), out(10), into("A", 22), out(30)]
}

fn aged(purpose: Purpose) -> Strip {
  var strip = Strip.new(purpose)
  for move in [into("A", 0), out(20)] { strip.add_move(move) }
  strip
}

fn test_at(at: Int) -> Test { Test { time: hour(at), outcome: :strength(12.5) } }

test "a strip is tested once, and never goes back in" {
  var strip = aged(ordinary)
  expect strip.add_test(test_at(30))
  expect not strip.add_test(test_at(30))
  expect strip.add_test(test_at(31)) fails :already_tested
  expect strip.add_test(Test { time: hour(30), outcome: :spoiled }) fails :already_tested
  expect strip.add_moves([into("A", each(25, 30, 40))]) fails RefusedMove {
    refusal: :not_removed,
    ..,
  }

  expect strip.add_moves([into("B", 10)]) == 1  // A transfer can still be entered late.
}

test "a strip is tested only once it has been removed" {
  var strip = Strip.new(ordinary)
  expect strip.add_test(test_at(30)) fails :not_removed
  strip.add_move(into("A", 0))
  expect strip.add_test(test_at(30)) fails :not_removed
  strip.add_move(out(30))
  expect strip.add_test(test_at(29)) fails :not_removed
  expect strip.add_test(test_at(30))
}

test "a reserved strip can be tested from the first second of its day" {
  var strip = aged(Purpose { ..ordinary, final_test: hour(48).date() })
  too_early = Time { seconds: hour(48).seconds - 1 }
  expect strip.add_test(Test {
    time: too_early,
    outcome: each(:spoiled, :strength(1)),
  }) fails :reserved

  expect strip.add_test(test_at(48))
}

expect Outcome.read(each("", "-1", "1e99", "1000000001", "nan", "12 MPa")) is none
