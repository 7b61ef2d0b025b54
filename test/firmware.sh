#!/bin/sh
# Uses the C from the built program, $PROGRAM, as firmware would: with several controllers in one
# file, and with readings that no table could hold.
set -eu

cat > plant.sig <<'END'
modes Gear = low | high
block sum(x: real) -> (total: real) { total = prev(total, 0) + x }
block meter(gear: Gear,
            x: real when gear is high) -> (total: real?) { total = sum(x) }
block inverse(x: real) -> (y: real?) { y = 1 / x }
block day(clear: bool, on: bool, x: real) -> (energy: real?, run: real?) {
  restart on clear { when on { energy = sum(x) } }
  when on afresh { run = sum(x) }
}
block lag(x: real) -> (old: real, share: real) { old = prev(x, -1, 1000); share = 1 / x }
END
"$PROGRAM" compile plant.sig --block meter > meter.c
"$PROGRAM" compile plant.sig --block sum > sum.c
"$PROGRAM" compile plant.sig --block inverse > inverse.c
"$PROGRAM" compile plant.sig --block day > day.c
"$PROGRAM" compile plant.sig --block lag > lag.c

cat > firmware.c <<'END'
#include <assert.h>
#include <string.h>
#include "day.c"
#include "inverse.c"
#include "lag.c"
#include "meter.c"
#include "sum.c"

int main(void) {
  meter_memory memory;
  meter_outputs out;
  meter_reset(&memory);
  assert(meter_step(&memory, &(meter_inputs){meter_high, 2}, &out) == 0 && out.total == 2);

  // An absent reading is ignored, whatever it holds.
  assert(meter_step(&memory, &(meter_inputs){meter_low, NAN}, &out) == 0 && !out.has_total);

  // A bad reading gives its input's line, and changes nothing.
  assert(meter_step(&memory, &(meter_inputs){meter_high, NAN}, &out) == 4 && !out.has_total);
  assert(meter_step(&memory, &(meter_inputs){meter_high, INFINITY}, &out) == 4);
  assert(meter_step(&memory, &(meter_inputs){7, 1}, &out) == 3);
  assert(meter_step(&memory, &(meter_inputs){meter_high, 3}, &out) == 0 && out.total == 5);

  // An output with a `?` has a flag even if it always exists, and only a successful tick sets it.
  inverse_memory empty;
  inverse_outputs result = {.has_y = false};
  inverse_reset(&empty);
  assert(inverse_step(&empty, &(inverse_inputs){0}, &result) == 5 && !result.has_y);
  assert(inverse_step(&empty, &(inverse_inputs){4}, &result) == 0 && result.has_y && result.y == 0.25);

  // A refused tick causes no restart, and uses up none that's waiting.
  day_memory sums;
  day_outputs day;
  day_reset(&sums);
  assert(day_step(&sums, &(day_inputs){false, true, 1}, &day) == 0);
  assert(day_step(&sums, &(day_inputs){true, false, NAN}, &day) == 6);
  assert(day_step(&sums, &(day_inputs){false, true, 2}, &day) == 0 && day.energy == 3 && day.run == 3);
  assert(day_step(&sums, &(day_inputs){true, false, 4}, &day) == 0 && sums.last_sum1_total == 3);
  assert(day_step(&sums, &(day_inputs){false, true, NAN}, &day) == 6);
  assert(day_step(&sums, &(day_inputs){false, true, 8}, &day) == 0 && day.energy == 8 && day.run == 8);

  // A refused tick leaves every byte of a history alone, whether it's full or not.
  lag_memory past, before;
  lag_outputs lag;
  memset(&past, 0x55, sizeof past);
  lag_reset(&past);
  for (int tick = 1; tick <= 2500; tick++) {
    memcpy(&before, &past, sizeof past);
    assert(lag_step(&past, &(lag_inputs){0}, &lag) == 10 && memcmp(&before, &past, sizeof past) == 0);
    assert(lag_step(&past, &(lag_inputs){tick}, &lag) == 0 && lag.old == (tick > 1000 ? tick - 1000 : -1));
  }
}
END
cc -std=c99 -Wall -Wextra -Werror -O2 firmware.c -o firmware -lm
./firmware

# The history's 8,000 bytes are never put on the stack, or allocated.
cc -std=c99 -Werror -Wframe-larger-than=256 -c lag.c
test "$(grep -c alloc lag.c)" -eq 0
