import ./spray { Drop }

test "liquid is shared by weight, and what doesn't divide evenly still lands" {
  var ground = Ground()
  ground.receive(100, [
    Drop { cell: 0, weight: 1, is_off_map: false },
    Drop { cell: 1, weight: 1, is_off_map: false },
    Drop { cell: 0, weight: 3, is_off_map: true },
    Drop { cell: 1, weight: 1, is_off_map: false },
  ])
  expect ground.amounts[..3] == [16, 34, 0] and ground.off_map == 50
}
