block meter(wind: real, power: real) -> (energy: real?) {
  when wind >= 4 {
    energy = prev(energy, 0) + power
  }
}
