import ./test_helpers/builders { night_from }

test "burials that are close together share a pin" {
  var log = "06:01 1A picked\n06:01 1A left\n06:01 2A picked\n"
  for time in ["06:10", "06:10", "06:30", "06:34", "06:35"] {
    log.add("{time} 2A left\n{time} 2A off\n")
  }

  logged = night_from(log)
  pins = gather(logged, burials.find_all(logged))
  expect pins.map(pin => pin.burials.size) == [2, 2, 1]
  expect pins.map(pin => pin.label(logged))
    == ["1A buried at 06:10", "2 burials from 06:30 to 06:34", "1A buried at 06:35"]
}
