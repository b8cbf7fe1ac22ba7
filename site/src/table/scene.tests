import test_tabs { BrowserTab, becomes_true, css }
import ../page_helpers {
  bluffing_wrap, caption, hand, headline, load, loads_in, numbers, open_ride, ride_on, start_ride,
  tucks, wait_for_both, wait_for_turn,
}

with test_tabs

// The test keeps its own account of a rider's load, and holds the picture to it.
fn expect_settled(tab: BrowserTab, side: Str, edit bunches: List<Int>, is_heavier: Bool) {
  var sold = List<Int>()
  if is_heavier and bunches.max() is some(best) {
    sold.push(best)
    bunches.retain(bunch => bunch != best)
  }

  expect numbers(tab, "{side} .basket text") == sold
  expect tab.count(css("{side} .pushing")) == sold.size
  expect numbers(tab, "{side} .tag") == bunches
}

fn expect_falter(tab: BrowserTab, edit mine: List<Int>, limit: Int) {
  var theirs = numbers(tab, ".rival .tag")
  (my_kilos, their_kilos) = (mine.sum(), theirs.sum())
  expect numbers(tab, ".you .tag") == mine and tab.count(css(".secret")) == 0
  expect my_kilos + their_kilos > limit
  expect numbers(tab, ".loads dd") == [their_kilos, my_kilos]
  expect numbers(tab, ".forecast b") == [my_kilos + their_kilos - limit, my_kilos, their_kilos]
  expect tab.texts(css(".weigh-in .mark")) == ["Limit {limit}"]
  expect theirs.all(bunch => not numbers(tab, ".mini:not(.seen)").has(bunch))

  wait_for_turn(tab)
  expect (headline(tab) == "You let go and push") == (my_kilos > their_kilos)
  expect (headline(tab) == "Déo lets go and pushes") == (their_kilos > my_kilos)
  remark = tab.texts(css("[aria-current=step] .remark"))[0]
  expect (remark == "You pushed") == (my_kilos > their_kilos)
  expect (remark == "Déo pushed") == (their_kilos > my_kilos)
  expect_settled(tab, ".you", edit mine, my_kilos >= their_kilos)
  expect_settled(tab, ".rival", edit theirs, their_kilos >= my_kilos)
}

test "the picture shows each load, hides the rival's, and has the heavier rider push" {
  set_time_limit(120s)
  card = each(1, 2, 3)
  tab = start_ride()
  var mine = List<Int>(), wrapped = 0
  for limit in numbers(tab, ".limit") {
    bunch = hand(tab)[card]
    mine.push(bunch)
    tab.click("{bunch} kg bunch")
    expect numbers(tab, ".forecast p b") == [mine.sum()]
    load(tab, bunch)
    expect numbers(tab, ".you .tag") == mine and numbers(tab, ".yours dd") == [mine.sum()]

    wait_for_both(tab)
    wrapped += 1
    most = loads_in(tab.texts(css(".theirs dd"))[0]).max() else panic("the badge is empty")
    expect becomes_true(5s, () => headline(tab) != "Hold tight…")
    if headline(tab) == "The engine groans!" {
      expect_falter(tab, edit mine, limit)
      wrapped = 0
    } else {
      expect tab.texts(css(".rival .secret")).join("") == "?".repeat(wrapped)
      room = limit - mine.sum()
      expect tab.has_text(css(".caption p"), "with {room} kg at most") == (most > room)
      expect tab.has_text(css(".caption p"), "had room for anything Déo") == (most <= room)
      range = loads_in(tab.texts(css(".theirs dd"))[0])
      loads = loads_in(tab.texts(css(".bands b"))[0])
      expect (range.first(), range.last()) == (loads.first(), loads.last())
    }

    ride_on(tab)
  }
}

test "a slope that leaves the badge as it was says that the engine had room" {
  (bunch, words, badge) = each(
    (30, "The engine had room for anything Déo could have been carrying.", "5–40 kg"),
    (35, "The engine held, so Déo came up that slope with 35 kg at most.", "5–35 kg"),
  )
  tab = open_ride(:deo, 35, [tucks(:rival, 10)])
  expect numbers(tab, ".limit")[0] == 70
  load(tab, bunch)
  expect becomes_true(5s, () => headline(tab) == "The lorry pulls you both")
  expect caption(tab) == words and tab.texts(css(".theirs dd")) == [badge]
}

test "a bluff is drawn as the wrap that was chosen" {
  tab = start_ride()
  bunch = hand(tab).first_where(card => 15 <= card <= 40) else panic("nothing to bluff with")
  load(tab, bunch, bluffing_wrap(bunch))
  expect tab.count(css(if bunch <= 25 { ".you .heaped" } else { ".you .tucked" })) == 1
}
