import ./samples { hour }

const ordinary = Purpose { material: "PP", aging_c: 120, final_test: none }

fn into(oven: Name, at: Int) -> Move { Move { time: hour(at), oven } }
fn out(at: Int) -> Move { Move { time: hour(at), oven: none } }

test "moves that are entered late fall into place" {
  var strip = Strip.new(ordinary)
  for move in [into("A", 0), out(90), into("B", 50)] { expect strip.add_move(move) }
  expect strip.moves == [into("A", 0), into("B", 50), out(90)]
  expect strip.oven() is none
  expect not strip.add_move(into("B", 50))
}

test "a strip can't be in two places, or leave an oven that it isn't in" {
  var strip = Strip.new(ordinary)
  for move in [into("A", 10), out(20)] { _ = strip.add_move(move) }
  expect strip.add_move(each(into("B", 10), out(10), into("A", 20))) fails :move_differs
  expect strip.add_move(out(each(5, 30))) fails :not_in_an_oven
}
