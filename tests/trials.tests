test "reading agrees with the plain version" (seed: Int) { expect try_reading(seed) succeeds }

test "writing agrees with the plain version" (seed: Int) { expect try_writing(seed) succeeds }

test "converting agrees with the plain version" (seed: Int) { expect try_converting(seed) succeeds }

test "odd records agree with the plain version" (seed: Int) {
  expect try_odd_records(seed) succeeds
}
