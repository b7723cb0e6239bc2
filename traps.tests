test "a trap that's shared stays until nobody needs it" {
  var traps = Traps.new()
  traps.add_user([1, 2])
  expect traps.settle() == Patches { plant: [1, 2], lift: [] }
  traps.set_temporary([2, 3, 3])
  expect traps.settle() == Patches { plant: [3], lift: [] }
  traps.remove_user([1])
  traps.set_temporary([])
  expect traps.settle() == Patches { plant: [], lift: [1, 3] }
}

test "only one trap is lifted at a time" {
  var traps = Traps.new()
  traps.add_user([1, 2])
  traps.set_lifted(1)
  expect traps.settle() == Patches { plant: [2], lift: [] }
  traps.set_lifted(2)
  expect traps.settle() == Patches { plant: [1], lift: [2] }
  traps.set_lifted(none)
  expect traps.settle() == Patches { plant: [2], lift: [] }
}

test "a lifted trap isn't put back once it's no longer needed" {
  var traps = Traps.new()
  traps.set_temporary([1])
  traps.set_lifted(1)
  _ = traps.settle()
  traps.set_temporary([])
  traps.set_lifted(none)
  expect traps.settle() == Patches { plant: [], lift: [] }
}
