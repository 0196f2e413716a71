data Word { site: Site where it < 4, bit: Bit, cells: Cells where it != 0 }

test "a pile merges the stashes that it's given, and can be stashed again" (
  words: List<Word>,
  allowed: Speeds,
) {
  var pile = Pile.new(4), expected = Map<(Site, Int), Cells>()
  for word in words {
    var stash = Stash {}
    stash.add(word.site, word.bit, word.cells)
    pile.add(stash, _ => allowed)
    if (allowed >> word.bit) & 1 == 1 {
      expected.get_or_insert((word.site, word.bit), 0) |= word.cells
    }
  }

  pile.board.each((patch, block) => { expect patch.speeds == speeds_in(block) })
  var found = Map<(Site, Int), Cells>()
  Stash.of(pile.board).each((patch, kept) => {
    each_word(patch.speeds, kept, (bit, cells) => found.put((patch.site, bit), cells))
  })

  expect found == expected
  pile.clear()
  expect pile.board.is_empty() and pile.slots.all(slot => slot == 0)
}

test "a block can be cut down to some velocities" (speeds: Speeds) {
  var block: Block = [[6; 8]; 8]
  keep_speeds(edit block, speeds)
  expect speeds_in(block) == speeds and cells_in(block) == if speeds == 0 { 0 } else { 6 }
}

// With so few choices, two stashes often have the same sleds or differ in just one way.
data Sled { site: Site where it < 2, bit: Bit where it < 2, cell: Bit where it < 2 }

fn stash_of(sleds: [Sled]) -> Stash {
  var pile = Pile.new(2)
  for sled in sleds {
    var stash = Stash {}
    stash.add(sled.site, sled.bit, u64(1) << sled.cell)
    pile.add(stash, patch => patch.speeds)
  }

  Stash.of(pile.board)
}

test "two stashes are alike only if they have the same sleds, in any order" (
  common: List<Sled>,
  one: Sled,
  other: Sled,
) {
  (first, second) = (common + [one], (common + [other]).reversed())
  expect stash_of(first).has_same_sleds(stash_of(second)) == (Set.of(first) == Set.of(second))
}
