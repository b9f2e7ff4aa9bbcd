type Action = add(Int) | remove(u8)

test "roots agree with a plain list, and leave no gaps" (actions: List<Action>) {
  var roots = Roots(), model = List<(Root, Int)>(), most = 0
  for action in actions {
    match action {
      :add(word) => model.push((roots.add(word), word))
      :remove(pick) => if not model.is_empty() {
        roots.remove(model.remove(Int(pick) % model.size).0)
      }
    }

    most = max(most, model.size)
    expect roots.words.size == model.size and roots.positions.size == most
    for (root, word) in model { expect roots.words[roots.position_of(root)] == word }
  }
}
