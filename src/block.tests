data Word { tile: Tile where it < 4, bit: Bit, cells: Cells where it != 0 }

test "a pile merges the stashes that it's given, and can be stashed again" (
  words: List<Word>,
  allowed: Speeds,
) {
  var pile = Pile.new(4), expected = Map<(Tile, Int), Cells>()
  for word in words {
    var stash = Stash {}
    stash.add(word.tile, word.bit, word.cells)
    pile.add(stash, _ => allowed)
    if (allowed >> word.bit) & 1 == 1 {
      expected.get_or_insert((word.tile, word.bit), 0) |= word.cells
    }
  }

  pile.board.each((patch, block) => { expect patch.speeds == speeds_in(block) })
  var found = Map<(Tile, Int), Cells>()
  Stash.of(pile.board).each((patch, kept) => {
    each_word(patch.speeds, kept, (bit, cells) => found.put((patch.tile, bit), cells))
  })

  expect found == expected
  pile.clear()
  expect pile.board.is_empty() and pile.slots.all(slot => slot == 0)
}

test "a block can be cut down to some velocities" (speeds: Speeds) {
  var block: Block = [[6; 8]; 8]
  keep_speeds(edit block, speeds)
  expect speeds_in(block) == speeds and cells_in(block) == if speeds == 0 { 0 } else { 6 }
}
