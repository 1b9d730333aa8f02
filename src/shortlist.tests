expect assign([], 0) == []

test "one device takes every test that it can, and a tie goes to the first" {
  expect assign([[0, 2], [1, 2], [2, 3]], 4) == [2, 2, 2]
  expect assign([[0, 1], [0, 1]], 2) == [0, 0]
}

test "a device that has to be tested anyway is chosen first" {
  // Starting with device 0, which ties for the most needs, would end with three devices.
  expect Set.of(assign([[3], [0, 3], [0, 3], [0, 2], [1, 2]], 4)) == Set.of([2, 3])
}

test "a device is dropped if later ones can do its work" {
  expect assign([[0, 1], [0, 2], [1, 3], [2, 4]], 5) == [1, 2, 1, 2]
}

type DeviceBits = Int where 1 <= it < 64

test "every chosen device runs a test that no other chosen one could" (sets: List<DeviceBits>) {
  var needs = List<Candidates>()
  devices: List<Size> = [0, 1, 2, 3, 4, 5]
  for bits in sets {
    needs.push(devices.filter(device => ((bits >> device) & 1) == 1))
  }

  chosen = Set.of(assign(needs, 6))
  for device in chosen {
    expect needs.any(need => need.filter(candidate => chosen.has(candidate)) == [device])
  }
}
