// The page makes a move at once, and the server then makes the same one.

// Puts `id` just ahead of another, or last. Returns none if either isn't in the list.
pub fn moved(ids: [Text], id: Str, ahead_of: Text?) -> List<Text>? {
  claim if result is some(order) { is_permutation(order, ids) }

  var order = ids.list()
  lifted = order.remove(try ids.find(id))
  position = if ahead_of is some(next) { try order.find(next) } else { order.size }
  order.insert(position, lifted)
  order
}

expect moved(["a", "b", "c"], "a", "c") == some(["b", "a", "c"])
expect moved(["a", "b", "c"], "c", "a") == some(["c", "a", "b"])
expect moved(["a", "b", "c"], "a", none) == some(["b", "c", "a"])
expect moved(["a", "b"], each("a", "gone"), "a") is none
