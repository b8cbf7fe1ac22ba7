import test_tabs { BrowserTab, becomes_true, css, wait }
import ../page_helpers {
  SameSeed, bluffing_wrap, hand, headline, heaps, load, loads_in, numbers, open_ride, ride_on,
  ride_to_last_verdict, ride_to_summit, start_ride, tucks, wait_for_verdict, winnings,
}
import ../rules/diary { Move }
import ../rules/rival { Rival }
import ../seeds { Seeds }

with test_tabs

// A player who is trying takes the heaviest card that can't make them push, and bluffs if it can.
fn play(tab: BrowserTab, is_trying: Bool) {
  for bunch in hand(tab).reversed() {
    tab.click("{bunch} kg bunch")
    if is_trying and not tab.is_visible("You push") {
      return load(tab, bunch, bluffing_wrap(bunch))
    }
  }

  load(tab, hand(tab)[0])
}

// What you gained from Déo, going by the logbook.
fn net_winnings(tab: BrowserTab) -> Int {
  winners = tab.texts(css(".wagers td:last-child"))
  5 * (winners.count(name => name == "You") - winners.count(name => name == "Déo"))
}

test "the drawing shows the loads that reached the summit, and the winner waves"
    with Seeds = SameSeed { seed: 1 } {
  set_time_limit(120s)
  is_trying = each(false, true)
  tab = start_ride()
  for _ in 0..6 {
    play(tab, is_trying)
    ride_on(tab)
  }

  play(tab, is_trying)
  wait_for_verdict(tab)
  mine = numbers(tab, ".you .tag")
  their_bunches = tab.count(css(".rival .tag"))
  ride_on(tab)

  yours = mine.sum() + net_winnings(tab)
  ribbons = tab.texts(css(".ribbon"))
  expect ribbons[0] == "Espérance, {yours} kg"
  expect tab.count(css("[data-person=esperance] .bare")) == mine.size
  expect tab.count(css("[data-person=deo] .bare")) == their_bunches
  theirs = ribbons[1].split(' ').list()[1].to_int() else panic("no weight on the ribbon")
  expect (yours > theirs) == is_trying
  if yours > theirs {
    expect headline(tab) == "The market is yours!"
    expect tab.attribute(css(".waving"), "data-person") == "esperance"
    tab.click("Change rival")
    expect tab.is_visible("You've won 1 of 1.")
  } else if theirs > yours {
    expect headline(tab) == "Déo takes the market"
    expect tab.attribute(css(".waving"), "data-person") == "deo"
  }
}

test "riding again starts from the bottom, with an empty bicycle" {
  set_time_limit(120s)
  tab = start_ride()
  ride_to_summit(tab)
  tab.click("Ride again")
  expect headline(tab) == "Loading at Kamenge"
  expect numbers(tab, ".yours dd") == [0] and hand(tab).size == 4
}

test "the logbook bears out all that the player was told on the way up" {
  set_time_limit(120s)
  tab = start_ride()
  limits = numbers(tab, ".limit")
  var carried = List<Int>(), ranges = List<Text>(), loaded = 0
  for _ in 0..7 {
    ranges.push(tab.texts(css(".bands b"))[0])
    loaded += hand(tab)[2]
    load(tab, hand(tab)[2])
    carried.push(numbers(tab, ".yours dd")[0])
    ride_on(tab)
  }

  expect numbers(tab, ".slopes tbody td:nth-child(2)") == carried
  expect numbers(tab, ".slopes tbody td:nth-child(5)") == limits
  for stop, theirs in numbers(tab, ".slopes tbody td:nth-child(3)") {
    total = carried[stop] + theirs
    expect numbers(tab, ".slopes tbody td:nth-child(4)")[stop] == total
    expect (tab.texts(css(".slopes tbody td:nth-child(6)"))[stop] == "Pulled")
      == (total <= limits[stop])
    expect loads_in(ranges[stop]).has(theirs)
  }

  [kept, sold, their_kept, their_sold] = numbers(tab, ".takings span") else panic("no takings")
  expect kept + sold == loaded + net_winnings(tab) and tab.is_visible("Espérance, {kept} kg")
  expect tab.is_visible("You: {(kept * 1000 + sold * 10).with_commas()} francs")
  expect tab.is_visible("Déo, {their_kept} kg")
  expect tab.is_visible("Déo: {(their_kept * 1000 + their_sold * 10).with_commas()} francs")
}

// Opens on the last slope, which the lorry has pulled, and rides on to the summit.
fn finish(rival: Rival, moves: [Move], counted: [Int]) -> BrowserTab {
  tab = open_ride(rival, 19, moves, phase: :arriving)

  // Your last bluff is still under its leaves.
  expect winnings(tab) == counted
  ride_on(tab)
  tab
}

fn ride_that_wagers_win(rival: Rival) -> BrowserTab {
  villages: List<List<Move>> = [
    [tucks(:you, 25), :call(:rival), tucks(:rival, 25), :climb(:pulled)],
    [tucks(:rival, 35), :call(:you), heaps(:you, 20), :climb(:pulled)],
    [heaps(:you, 35), tucks(:rival, 10), :climb(:i_push)],
    [heaps(:rival, 50), :call(:you), heaps(:you, 45), :climb(:they_push)],
    [heaps(:you, 40), heaps(:rival, 45), :climb(:i_push)],
    [heaps(:rival, 30), heaps(:you, 50), :climb(:pulled)],
    [heaps(:you, 15), tucks(:rival, 20), :climb(:pulled)],
  ]
  finish(rival, villages.flat_map(moves => moves), [10, 5])
}

test "the wagers are paid at the summit, and the loads after paying decide the ride" {
  tab = ride_that_wagers_win(:deo)
  expect tab.texts(css(".ribbon")) == ["Espérance, 160 kg", "Déo, 155 kg"]
  expect headline(tab) == "The market is yours!"
  expect tab.is_visible(
    "With the wagers paid, you brought 160 kg above the clouds, and Déo brought 155 kg."
  )
  expect tab.texts(css(".takings b")) == ["You: 160,800 francs", "Déo: 155,500 francs"]
  expect tab.texts(css(".takings small"))
    == ["150 carried, 15 won and 5 lost in wagers", "165 carried, 5 won and 15 lost in wagers"]
  expect tab.texts(css(".slopes tr:last-child td"))[1..3] == ["150", "165"]
  expect tab.texts(css(".wagers td")).chunks(5).map(cells => cells.join(" | ")) == [
    "Kamenge | Your 25 kg | tucked, honest | Yes | You",
    "Muberure | Déo's 35 kg | tucked, a bluff | Yes | You",
    "Nyambuye | Your 35 kg | heaped, honest | No | Nobody",
    "Rushubi | Déo's 50 kg | heaped, honest | Yes | Déo",
    "Mubimbi | Your 40 kg | heaped, honest | No | Nobody",
    "Mageyo | Déo's 30 kg | heaped, honest | No | Nobody",
    "Kinama | Your 15 kg | heaped, a bluff | No | You",
  ]
  tab.click("Change rival")
  expect tab.texts(css(".tally")) == ["You've won 1 of 1."]
}

test "the wagers fit a small phone" {
  set_time_limit(120s)
  tab = ride_that_wagers_win(:claudine)
  tab.resize(320, 640)
  table = tab.bounding_box(css(".wagers table"))
  expect table.x + table.width <= 320.0 and not tab.overflows_horizontally(css("html"))
}

test "loads that are level after paying go to the roadside sales" {
  villages: List<List<Move>> = [
    [tucks(:you, 25), :call(:rival), tucks(:rival, 25), :climb(:pulled)],
    [tucks(:rival, 10), :call(:you), tucks(:you, 20), :climb(:pulled)],
    [heaps(:you, 35), :call(:rival), heaps(:rival, 35), :climb(:i_push)],
    [tucks(:rival, 5), :call(:you), heaps(:you, 40), :climb(:pulled)],
    [heaps(:you, 45), heaps(:rival, 50), :climb(:i_push)],
    [heaps(:rival, 45), heaps(:you, 50), :climb(:they_push)],
    [heaps(:you, 15), heaps(:rival, 40), :climb(:pulled)],
  ]
  tab = finish(:deo, villages.flat_map(moves => moves), [10, 10])
  expect tab.texts(css(".slopes tr:last-child td"))[1..3] == ["150", "160"]
  expect tab.texts(css(".ribbon")) == ["Espérance, 155 kg", "Déo, 155 kg"]
  expect headline(tab) == "The market is yours!"
  expect tab.has_text(
    css(".verdict p"),
    "each brought 155 kg above the clouds, so the roadside sales",
  )
}

// Stops at the moment of arriving, when the drawing is still folded.
fn ride_to_fold(tab: BrowserTab) {
  ride_to_last_verdict(tab)
  expect becomes_true(10s, () => tab.count(css(".poster")) == 1)
}

test "a click on the folded drawing doesn't throw the finish away" {
  set_time_limit(120s)
  tab = start_ride()
  tab.resize(1280, 720)
  ride_to_fold(tab)

  // This is where "Ride again" will be.
  tab.point_at(css(".poster"), 550.0, 225.0)
  tab.pointer_down()
  tab.pointer_up()
  wait(3s)
  expect tab.is_visible("The day's takings")
}

test "the drawing has nothing to click or tab to until it has opened" {
  set_time_limit(120s)
  controls = css(".poster :is(a, button, input, select, summary, [tabindex='0'])")
  tab = start_ride()
  ride_to_fold(tab)
  always(() => tab.count(controls) == 0, () => wait(2s))
  wait(1s)
  expect tab.texts(controls) == ["Ride again", "See the takings"]
}
