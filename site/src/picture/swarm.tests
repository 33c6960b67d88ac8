test "a token never jumps as it goes from lagoon to channel to lagoon" {
  var traffic = Traffic()
  token: Token = each(5, 31_000, 77_777)
  var last = position_of(traffic, token), traveled: F32 = 0
  for _ in 0..900 {
    traffic.step(1.0 / 60.0)
    now = position_of(traffic, token)
    expect (now - last).length() < 15
    traveled += (now - last).length()
    last = now
  }

  expect traveled > 1000
}
