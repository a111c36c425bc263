type Few = Int where 0 <= it < 4

fn as_plain_lists(lists: Lists<u8>) -> List<List<u8>> {
  List.filled_by(lists.size(), list => copy lists.at(list))
}

test "lists that share a block hold what lists of their own would" (
  additions: List<(Few, u8)>,
  spare_room: Few,
) {
  var model = List.filled(4, List<u8>())
  for (list, item) in additions { model[list].push(item) }

  var lists = Lists<u8>.with_room(4, 0, list => model[list].size + spare_room)
  for (list, item) in additions { lists.add(list, item) }
  expect as_plain_lists(lists) == model

  lists.keep((list, item) => item % 4 != list)
  for list, edit items in model { items.retain(item => item % 4 != list) }
  expect as_plain_lists(lists) == model
}
