import test_tabs { becomes_true, css }
import ../riding { hand, headline, load, numbers, ride_on, ride_to_summit, start_ride }

with test_tabs

test "the drawing shows the loads that reached the summit, and the winner waves" {
  set_time_limit(120s)
  card = each(0, 2)
  tab = start_ride()
  for _ in 0..6 {
    load(tab, hand(tab)[card])
    ride_on(tab)
  }

  load(tab, hand(tab)[0])
  expect becomes_true(
    10s,
    () => tab.is_visible("Ride on") or tab.is_visible("The lorry pulls you both"),
  )
  mine = numbers(tab, ".you .tag")
  their_bunches = tab.count(css(".rival .tag"))
  ride_on(tab)

  ribbons = tab.texts(css(".ribbon"))
  expect ribbons[0] == "Espérance, {mine.sum()} kg"
  expect tab.count(css("[data-person=esperance] .bare")) == mine.size
  expect tab.count(css("[data-person=deo] .bare")) == their_bunches
  theirs = ribbons[1].split(' ').list()[1].to_int() else panic("no weight on the ribbon")
  if mine.sum() > theirs {
    expect headline(tab) == "The market is yours!"
    expect tab.attribute(css(".waving"), "data-person") == "esperance"
  } else if theirs > mine.sum() {
    expect headline(tab) == "Déo takes the market"
    expect tab.attribute(css(".waving"), "data-person") == "deo"
  }
}

test "riding again starts from the bottom, with an empty bicycle" {
  set_time_limit(120s)
  tab = start_ride()
  ride_to_summit(tab)
  tab.click("Ride again")
  expect headline(tab) == "Loading at Kamenge"
  expect numbers(tab, ".yours dd") == [0] and hand(tab).size == 4
}
