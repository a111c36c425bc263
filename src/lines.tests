// Finds the order that lists these tasks by the given names, and checks that it does.
fn order_for(names: Str) -> (Sorting, Int) {
  var catalog = Catalog.new()
  tasks = catalog.read_plan("f 9 0\ne 5 0\nd 5 0\nc 3 0\nb 2 0\na 1 0\n").tasks
  starts = tasks.map(task => task.start)
  actual = names.bytes.map(name => Size('f' - name))

  order = Order.find(catalog, tasks, starts, actual)
  expect order.arrange(catalog, tasks, starts) == actual
  (order.sorting, order.moves.size)
}

test order_for {
  "fedcba" => (:unsorted, 0)
  "edcbaf" => (:unsorted, 1)
  "abcedf" => (:by_start, 0)
  "abcdef" => (:by_start_and_name, 0)
  "fabced" => (:by_start, 1)
}
