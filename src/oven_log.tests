import ./samples { reading }

test "overlapping logs are merged in order of time" {
  var log = OvenLog.new()
  expect log.add([reading(5, 121.0), reading(1, 120.0), reading(5, 121.0)]) == 2
  expect log.add([reading(5, 121.0), reading(3, 25.0)]) == 1
  expect log.readings == [reading(1, 120.0), reading(3, 25.0), reading(5, 121.0)]
}

test "an oven has one temperature at a time" {
  var log = OvenLog.new()
  _ = log.add([reading(1, 120.0)])
  expect log.add([reading(2, 120.0), reading(1, 119.0)]) fails ReadingDiffers { .. }
  expect log.add([reading(2, 120.0), reading(2, 119.0)]) fails ReadingDiffers { .. }
  expect log.readings == [reading(1, 120.0)]
}
