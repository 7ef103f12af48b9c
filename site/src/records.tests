test "a fast flight and a clean one each keep their star" {
  var records = Records {}
  records.add(:bistro, Best { ticks: 3601, has_no_retries: true })
  expect records.best(:bistro).map(it => it.stars(:bistro)) == 2
  records.add(:bistro, Best { ticks: 3600, has_no_retries: false })
  records.add(:bistro, Best { ticks: 9000, has_no_retries: false })
  expect records.best(:bistro) == Best { ticks: 3600, has_no_retries: true }
  expect records.best(:bistro).map(it => it.stars(:bistro)) == 3
  expect records.best(:cellar) is none and records.next_to_play() == :brasserie
}

test "Play leads to the first kitchen that isn't won, and stays on the last" {
  var records = Records {}
  for level in reverse Level.all {
    expect records.next_to_play() == :bistro
    records.add(level, Best { ticks: 1, has_no_retries: true })
  }

  expect records.next_to_play() == :hotel
}
