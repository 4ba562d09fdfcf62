#!/bin/sh
# Tries far more doors than the gate has time for. Run it after changing the physics or the laying.
# `stet test` runs every .tests file in the project, so these are only in one while this runs.
set -e
cd "$(dirname "$0")/.."
mkdir -p tmp
trap 'rm -f tmp/doors.tests' EXIT

cat > tmp/doors.tests <<'END'
import ../site/src/rules/audit { expect_sound_dismantling, expect_sound_door }

test "each of the 9,999 doors stands in balance and hides its pots" {
  set_time_limit(4m)
  expect_sound_door(each(1..=9999))
}

// Among so many doors, a heap may go on shifting for longer than the 20 seconds that the gate allows.
const seconds_to_rest = 60

test "the even doors up to 200 are taken down in a random order" {
  set_time_limit(4m)
  expect_sound_dismantling(2 * each(1..=100), :shuffled, seconds_to_rest: seconds_to_rest)
}

test "the odd ones are taken down from the bottom" {
  set_time_limit(4m)
  expect_sound_dismantling(
    2 * each(1..=100) - 1,
    :from_the_bottom,
    seconds_to_rest: seconds_to_rest,
  )
}

test "the next hundred are taken down in haste" {
  set_time_limit(4m)
  expect_sound_dismantling(each(201..=300), :hasty)
}
END

stet test --optimized tmp/doors.tests
