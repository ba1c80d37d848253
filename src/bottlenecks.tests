import ./samples { fork }

// The hours are for North, South, the school and the bazar.
test "a bottleneck may run through the villages, the shelters or the roads" {
  expect Bottleneck { inside_from: [9, 9, 9, 9] }.limit(fork()) == 100 + 80
  expect Bottleneck { inside_from: [0, 0, 0, 0] }.limit(fork()) == 150

  // The dyke takes 60 people at each of the hours 1 to 4.
  expect Bottleneck { inside_from: [0, 0, 9, 1] }.limit(fork()) == 4 * 60
}

test "a limit for some of the people leaves out the others who start outside" {
  expect Bottleneck { inside_from: [9, 9, 9, 9] }.limit_among(fork(), [30, 5, 0, 0]) == 35
  expect Bottleneck { inside_from: [0, 0, 0, 0] }.limit_among(fork(), [30, 5, 0, 0]) == 150
}
