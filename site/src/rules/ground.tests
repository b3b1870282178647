import ./land { Square }
import ./spray { Drop }

test "liquid is shared by weight, and what doesn't divide evenly still lands" {
  var ground = Ground()
  drops = [
    Drop { cell: 0, weight: 1 },
    Drop { cell: 1, weight: 1 },
    Drop { cell: 0, weight: 3, off_map: Square { column: 0, row: -1 } },
    Drop { cell: 1, weight: 1 },
  ]
  ground.receive(100, drops, _ => false)
  expect ground.amounts[..3] == [16, 34, 0] and ground.off_map == 50
}
