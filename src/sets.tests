import random

// Each result's strip is named for its position in the list.
fn findings_at(exposures: [F64]) -> List<Finding> {
  List.filled_by(exposures.size, at => Finding { strip: "{at}", hours: exposures[at], strength: 1 })
}

fn names(set: ResultSet) -> Text { set.members.map(member => member.strip).join(" ") }

fn grouped(exposures: [F64], set_size: SetSize = 3) -> List<Text> {
  sets_of(findings_at(exposures), set_size).map(names)
}

expect grouped([]).is_empty()
expect grouped([200.0, 100.0, 100.0], 1) == ["0", "1", "2"]

// A set is measured from its first result, and may have more than its size.
expect grouped([106.0, 105.0, 110.0, 100.0, 101.0, 100.0]) == ["1 3 4 5", "0 2"]

test "a result with just 5% more exposure is in the set, and one with a second more isn't" {
  minutes = each(1..=600) * 20
  exposures = [minutes * 60, minutes * 63, minutes * 63 + 1].map(seconds => F64(seconds) / 3600.0)
  expect grouped(exposures) == ["0 1", "2"]
}

test "a set counts if it has over half of its size" {
  fewest = [1, 2, 2, 3, 3, 4, 4, 5, 5, 6]
  size = each(1..=10)
  expect is_enough(fewest[size - 1], size) and not is_enough(fewest[size - 1] - 1, size)
}

expect List.filled_by(8, strips => sets_in(strips, 3)) == [0, 0, 1, 1, 1, 2, 2, 2]
expect sets_in(7, 1) == 7 and sets_in(6, 4) == 1

test "a set's means aren't rounded" {
  set = ResultSet([
    Finding { strip: "a", hours: 100.0, strength: 0.0001, pending_hours: 1.5 },
    Finding { strip: "b", hours: 101.0, strength: 0 },
    Finding { strip: "c", hours: 105.0, strength: 0 },
  ])
  expect set.hours == 102.0 and set.pending_hours == 0.5 and set.strength().units() == 1.0 / 3.0
  expect ResultSet(findings_at([0.1, 0.1, 0.1])).hours == 0.1
}

type Minutes = Int where 600 <= it <= 800

test "sets match a walk through the results in order of exposure" (ages: List<Minutes>) {
  var expected = List<List<Int>>()
  for at in List.filled_by(ages.size, at => at).sorted_by(at => ages[at]) {
    if edit expected.last() is some(set) and ages[at] * 100 <= ages[set[0]] * 105 {
      set.push(at)
    } else {
      expected.push([at])
    }
  }

  sets = sets_of(findings_at(ages.map(age => F64(age) / 60.0)), 3)
  expect sets.map(names) == expected.map(set => set.sorted().map(at => "{at}").join(" "))
  for at, set in sets {
    expect (set.hours * 60.0 * F64(set.members.size) - F64(expected[at].sum(i => ages[i]))).abs()
      < 1e-6
  }
}

test "the order of the results changes no mean, even in its last digit" (
  results: List<(Minutes, Minutes, Strength)>,
  seed: Int,
) {
  var findings = results.map(((age, pending, strength)) => {
    Finding { strip: "S", hours: F64(age) / 60.0, strength, pending_hours: F64(pending) / 600.0 }
  })

  listed = sets_of(findings, 3)
  var rng = random.new(seed)
  rng.shuffle(edit findings)
  expect sets_of(findings, 3).map(means) == listed.map(means)
}

fn means(set: ResultSet) -> (F64, F64, F64) {
  (set.hours, set.pending_hours, set.strength().units())
}
