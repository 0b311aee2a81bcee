expect lag_of(1570) == -30 and lag_of(1850) == 250 and lag_of(2199) == 599

test "one wild tap doesn't move the answer" {
  expect settled_lag([200, 590, 210, 190, 204, 180, 220, 196]) == 202
}

test "too few taps, or scattered ones, give no answer until they settle" {
  scattered: List<Lag> = [0, 100, 200, 300, 400, 500, -100, -200]
  steady: List<Lag> = [50, 50, 50, 50, 50, 50, 50]
  expect settled_lag(steady) is none and settled_lag(scattered) is none
  expect settled_lag(scattered + steady) == 50
}
