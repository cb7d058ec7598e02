test "idle time is what's left of every thread's time" {
  expect Timing { threads: 4, elapsed: 2s, busy: 6s }.idle_fraction() == 0.25
  expect Timing { threads: 4, elapsed: 0s, busy: 0s }.idle_fraction() is none
}
