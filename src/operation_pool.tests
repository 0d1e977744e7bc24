import ./samples { named }

test "the pool stays small, however many operations there are" {
  var pool = OperationPool()
  for number in 0..5_000 {
    operation = named("{number / 2}")
    expect pool.intern(operation) == operation
    expect pool.recent.has(operation) and pool.recent.size() <= max_operations
  }
}
