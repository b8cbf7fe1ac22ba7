import test_tabs { BrowserTab, becomes_true, css, wait }
import ../riding { hand, headline, load, loads_in, numbers, ride_on, ride_to_summit, start_ride }

with test_tabs

// A player who is trying takes the heaviest card that can't make them push.
fn choose(tab: BrowserTab, is_trying: Bool) -> Int {
  for bunch in hand(tab).reversed() {
    tab.click("{bunch} kg bunch")
    if is_trying and not tab.is_visible("You push") { return bunch }
  }

  hand(tab)[0]
}

test "the drawing shows the loads that reached the summit, and the winner waves" {
  set_time_limit(120s)
  is_trying = each(false, true)
  tab = start_ride()
  for _ in 0..6 {
    load(tab, choose(tab, is_trying))
    ride_on(tab)
  }

  load(tab, choose(tab, is_trying))
  expect becomes_true(
    10s,
    () => tab.is_visible("Ride on") or tab.is_visible("The lorry pulls you both"),
  )
  mine = numbers(tab, ".you .tag")
  their_bunches = tab.count(css(".rival .tag"))
  ride_on(tab)

  ribbons = tab.texts(css(".ribbon"))
  expect ribbons[0] == "Espérance, {mine.sum()} kg"
  expect tab.count(css("[data-person=esperance] .bare")) == mine.size
  expect tab.count(css("[data-person=deo] .bare")) == their_bunches
  theirs = ribbons[1].split(' ').list()[1].to_int() else panic("no weight on the ribbon")
  if mine.sum() > theirs {
    expect headline(tab) == "The market is yours!"
    expect tab.attribute(css(".waving"), "data-person") == "esperance"
    tab.click("Change rival")
    expect tab.is_visible("You've won 1 of 1.")
  } else if theirs > mine.sum() {
    expect headline(tab) == "Déo takes the market"
    expect tab.attribute(css(".waving"), "data-person") == "deo"
  }
}

test "riding again starts from the bottom, with an empty bicycle" {
  set_time_limit(120s)
  tab = start_ride()
  ride_to_summit(tab)
  tab.click("Ride again")
  expect headline(tab) == "Loading at Kamenge"
  expect numbers(tab, ".yours dd") == [0] and hand(tab).size == 4
}

test "the logbook bears out all that the player was told on the way up" {
  set_time_limit(120s)
  tab = start_ride()
  limits = numbers(tab, ".limit")
  var carried = List<Int>(), ranges = List<Text>(), loaded = 0
  for _ in 0..7 {
    ranges.push(tab.texts(css(".bands b"))[0])
    loaded += hand(tab)[2]
    load(tab, hand(tab)[2])
    carried.push(numbers(tab, ".yours dd")[0])
    ride_on(tab)
  }

  expect numbers(tab, "tbody td:nth-child(2)") == carried
  expect numbers(tab, "tbody td:nth-child(5)") == limits
  for stop, theirs in numbers(tab, "tbody td:nth-child(3)") {
    total = carried[stop] + theirs
    expect numbers(tab, "tbody td:nth-child(4)")[stop] == total
    expect (tab.texts(css("tbody td:nth-child(6)"))[stop] == "Pulled") == (total <= limits[stop])
    expect loads_in(ranges[stop]).has(theirs)
  }

  [kept, sold, their_kept, their_sold] = numbers(tab, ".takings span") else panic("no takings")
  expect kept + sold == loaded and tab.is_visible("Espérance, {kept} kg")
  expect tab.is_visible("You: {(kept * 1000 + sold * 10).with_commas()} francs")
  expect tab.is_visible("Déo, {their_kept} kg")
  expect tab.is_visible("Déo: {(their_kept * 1000 + their_sold * 10).with_commas()} francs")
}

// Stops at the moment of arriving, when the drawing is still folded.
fn ride_to_fold(tab: BrowserTab) {
  for _ in 0..6 {
    load(tab, hand(tab)[2])
    ride_on(tab)
  }

  load(tab, hand(tab)[2])
  expect becomes_true(10s, () => tab.count(css(".play > button, .poster")) == 1)
  if tab.is_visible("Ride on") { tab.click("Ride on") }
  expect becomes_true(10s, () => tab.count(css(".poster")) == 1)
}

test "a click on the folded drawing doesn't throw the finish away" {
  set_time_limit(120s)
  tab = start_ride()
  tab.resize(1280, 720)
  ride_to_fold(tab)

  // This is where "Ride again" will be.
  tab.point_at(css(".poster"), 550.0, 225.0)
  tab.pointer_down()
  tab.pointer_up()
  wait(3s)
  expect tab.is_visible("The day's takings")
}

test "the drawing has nothing to click or tab to until it has opened" {
  set_time_limit(120s)
  controls = css(".poster :is(a, button, input, select, summary, [tabindex='0'])")
  tab = start_ride()
  ride_to_fold(tab)
  always(() => tab.count(controls) == 0, () => wait(2s))
  wait(1s)
  expect tab.texts(controls) == ["Ride again", "See the takings"]
}
