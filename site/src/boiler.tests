test "each open ear lets out its flow, and the last of the steam is shared" {
  both = Ears { left: true, right: true }
  expect release(full, both) == Jets { left: 8, right: 8 }
  expect release(full, Ears { right: true }) == Jets { right: 8 }
  expect release(9, both) == Jets { left: 5, right: 4 }
  expect release(0, both) == Jets {}
}

expect psi(full) == 100
expect psi(calm + 1) == 26
