import ./test_helpers/builders { night_of }

test "burials that are close together share a pin" {
  logged = night_of("""
    06:01 1A picked, 06:01 1A left, 06:01 2A picked
    06:10 2A left, 06:10 2A off, 06:10 2A left, 06:10 2A off
    06:30 2A left, 06:30 2A off, 06:34 2A left, 06:34 2A off
    06:35 2A left, 06:35 2A off
    """)
  pins = gather(logged, burials.find_all(logged))
  expect pins.map(pin => pin.burials.size) == [2, 2, 1]
  expect pins.map(pin => pin.label(logged))
    == ["1A buried at 06:10", "2 burials from 06:30 to 06:34", "1A buried at 06:35"]
}
