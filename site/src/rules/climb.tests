import ./cards { Bundle }

fn carrying(bunches: [Bunch]) -> Rider {
  var rider = Rider(copy bunches)
  for bunch in bunches { expect rider.play(Bundle.disguised(bunch)) }
  rider
}

test "a total that just meets the limit is pulled, and stays hidden" {
  var me = carrying([20, 30]), them = carrying([40, 5])
  expect ride_up(edit me, edit them, 95).outcome == :pulled
  expect me.bundles.size == 2 and them.bundles.size == 2
}

test "one kilo too many reveals both loads, and the heavier rider sells their best bunch" {
  var me = carrying([20, 30, 10]), them = carrying([50, 5])
  climb = ride_up(edit me, edit them, 114)
  expect climb.outcome == :i_push and climb.total() == 115
  expect me.open == [20, 10] and me.sold == [30]
  expect them.open == [50, 5] and them.sold == []
}

test "riders with equal loads both push" {
  var me = carrying([20, 30]), them = carrying([45, 5])
  expect ride_up(edit me, edit them, 95).outcome == :both_push
  expect me.sold == [30] and them.sold == [45]
}

test "the best bunch may be one that was revealed earlier" {
  var me = Rider([45, 50, 10]), them = carrying([5])
  expect me.play(Bundle.honest(45)) and me.play(Bundle.honest(50))
  _ = ride_up(edit me, edit them, 55)
  expect me.play(Bundle.honest(10))
  _ = ride_up(edit me, edit them, 55)
  expect me.sold == [50, 45] and me.load() == [10]
}

test "a falter leaves both hands and both decks as they were" {
  var me = Rider([50, 30, 5, 45, 20, 10, 15]), them = Rider([20, 40, 35, 5, 25, 50, 10])
  expect me.play(Bundle.honest(50)) and them.play(Bundle.honest(20))
  expect ride_up(edit me, edit them, 65).outcome == :i_push
  expect me.unplayed == [30, 5, 45, 20, 10, 15] and them.unplayed == [40, 35, 5, 25, 50, 10]
}

test "only a card in the hand can be played, and the next is drawn in its place" {
  var rider = Rider([30, 5, 45, 20, 10, 50])
  expect rider.hand() == [5, 20, 30, 45]
  expect not rider.play(Bundle.honest(10))
  expect rider.play(Bundle.honest(45))
  expect not rider.play(Bundle.honest(45))
  expect rider.hand() == [5, 10, 20, 30]
}

test "a lifted bundle stays in its place, until a falter uncovers the rest" {
  var me = Rider([20, 30, 10, 5]), them = carrying([5])
  expect me.play(Bundle.honest(20)) and me.play(Bundle.disguised(30))
  me.lift_top()
  expect me.play(Bundle.honest(10)) and ride_up(edit me, edit them, 65).outcome == :pulled
  expect me.outline().covers == [:leaves(:tucked), :lifted(Bundle.disguised(30)), :leaves(:tucked)]
  expect me.load() == [20, 30, 10] and me.outline().seen_bundles() == [Bundle.disguised(30)]

  _ = ride_up(edit me, edit them, 60)
  expect me.outline().seen_bundles().map(bundle => bundle.bunch) == [20, 30, 10]
}
