# Supervises one wind turbine. This is a sample of the language, and isn't tuned for a real machine.

modes State = parked | producing | storm

const cut_in = 4        # m/s
const cut_out = 25      # m/s
const rated_speed = 15  # rpm
const feathered = 90    # degrees

block low_pass(x: real, gain: real) -> (y: real) {
  last = prev(y, x)  # It starts from the first reading.
  y = last + gain * (x - last)
}

block clamp(x: real, low: real, high: real) -> (y: real) {
  y = min(max(x, low), high)
}

block pi(error: real, kp: real, ki: real, limit: real) -> (command: real) {
  integral = clamp(prev(integral, 0) + ki * error, 0, limit)
  command = clamp(kp * error + integral, 0, limit)
}

# True on its first tick, and then on every nth.
block every(n: int) -> (tick: bool) {
  count = (prev(count, -1) + 1) mod n
  tick = count == 0
}

# The gearbox's thermometer is slower than the other sensors, and says when it has a reading.
block turbine(wind: real, rotor: real, fresh: bool, gearbox: real when fresh)
  -> (state: State, pitch: real, hot: bool, report: real?) {
  pitch = if hot then feathered else wanted_pitch

  mean_wind = low_pass(wind, 0.5)
  too_warm = low_pass(gearbox, 0.5) > 80  # This only exists when there's a fresh reading.
  hot = hold(too_warm, false)

  when state is producing afresh {  # The PI drops its integral after a stop.
    wanted_pitch = pi(rotor - rated_speed, 4, 1, 30)
  } else {
    wanted_pitch = feathered
  }

  was = prev(state, parked)
  when mean_wind > cut_out {
    state = storm
  } else when was is storm {
    state = if mean_wind < cut_out - 5 then parked else storm
  } else {
    state = if mean_wind >= cut_in then producing else parked
  }

  report = mean_wind when every(4)
}
