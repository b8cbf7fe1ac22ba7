import ./cards { Bundle }
import ./game { deal }
import ./helpers { load_both, moments, remembering, stacked_game }

test "a rival is wary from three bluffs, if they're over a third of the bundles" {
  for (bluffs, bundles) in [(3, 3), (3, 8), (4, 11)] {
    expect remembering(bluffs, bundles).is_wary()
  }

  for (bluffs, bundles) in [(0, 0), (2, 2), (3, 9), (4, 12)] {
    expect not remembering(bluffs, bundles).is_wary()
  }
}

test "a ride's bundles count once, however often they're offered, and a later account stands" {
  var memory = Memory()
  memory.note("a", [])
  expect memory == Memory()
  memory.note("a", [:bluff])
  memory.note("a", [:honest, :bluff])
  memory.note("b", [:bluff])
  before = memory
  memory.note("a", [:honest, :bluff])
  expect memory == before and (memory.bluffs(), memory.bundles()) == (2, 3)
  memory.note("a", [:honest])
  expect (memory.bluffs(), memory.bundles()) == (1, 2)
  for ride in ["a", "b"] { memory.note(ride, []) }
  expect memory == Memory()
}

test "a bundle is seen once a call, a falter or the summit uncovers it, if you loaded it first" {
  var game = stacked_game([500, 500, 500, 500, 5, 500, 500], [35, 15, 10, 20, 50, 25, 30], [])
  var seen = List<List<Sighting>>()
  for stop, bunch in [35, 15, 10, 20, 50, 25, 30] {
    if stop == 2 {
      expect game.load(:you, Bundle.honest(10)) and game.call(:rival)
    }

    load_both(edit game, Bundle.disguised(bunch), Bundle.disguised(game.rival.hand()[0]))
    _ = game.climb()
    seen.push(game.seen_by_rival(false))
  }

  expect seen[..4] == [[], [], [:honest], [:honest]]
  expect seen[4..].all(after_falter => after_falter == [:bluff, :honest, :honest])
  expect game.seen_by_rival(true) == [:bluff, :honest, :honest, :bluff]
}

test "a memory that's told of every move has just the first bundles that the rival has seen" (
  seed: u32,
) {
  var memory = Memory()
  for game in moments(seed, choices: 1 + seed % 4) {
    memory.note("a", game.seen_by_rival(false))
    seen = game.you.outline()
      .seen_bundles()
      .filter(bundle => game.wagers.any(wager => wager.owner == :you and wager.bundle == bundle))
    expect memory.bundles() == seen.size
    expect memory.bluffs() == seen.count(bundle => bundle.is_bluff())
  }
}

test "a ride without wagers shows the rival nothing to remember" {
  var game = deal(42, has_wagers: false)
  while game.turn != :finished {
    load_both(edit game, Bundle.disguised(game.you.hand()[3]), Bundle.honest(game.rival.hand()[3]))
    _ = game.climb()
  }

  expect game.seen_by_rival(each(false, true)).is_empty()
}
