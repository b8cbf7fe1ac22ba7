import test_tabs { BrowserTab, css, open_tab, wait }
import ./page_helpers {
  hand, headline, leave, load, numbers, ride_on, ride_to_summit, start_ride, wait_for_turn,
}

with test_tabs

test "a bunch is picked, wrapped and replaced, and the ride goes on to the next village" {
  tab = start_ride()
  expect headline(tab) == "Loading at Kamenge"
  expect tab.is_disabled("Tuck it low") and tab.is_disabled("Heap it high")
  dealt = hand(tab)
  tab.click("{dealt[0]} kg bunch")
  load(tab, dealt[2])
  expect hand(tab).size == 4 and dealt.filter(bunch => not hand(tab).has(bunch)) == [dealt[2]]
  expect tab.count(css(".play button:enabled")) == 0
  ride_on(tab)
  expect headline(tab) == "Loading at Muberure"
  expect tab.texts(css("[aria-current=step] .village")) == ["Muberure"]
}

test "only the wraps that can hide a bunch are offered, and a bluff is called one" {
  set_time_limit(120s)
  tab = start_ride()
  for _ in 0..7 {
    for bunch in hand(tab) {
      tab.click("{bunch} kg bunch")
      expect tab.is_disabled("Tuck it low") == (bunch > 40)
      expect tab.is_disabled("Heap it high") == (bunch < 15)
      expect tab.is_visible("Bluff: looks heavy") == (15 <= bunch <= 25)
      expect tab.is_visible("Bluff: looks light") == (30 <= bunch <= 40)
    }

    load(tab, hand(tab)[1])
    ride_on(tab)
  }
}

test "after the engine falters, the page waits for the player" {
  tab = start_ride()
  while not tab.is_visible("Ride on") {
    load(tab, hand(tab)[3])
    wait_for_turn(tab)
  }

  wait(10m)
  expect tab.is_focused("Ride on") and headline(tab).contains("push")
}

test "the rival who is picked is the one who rides" {
  (name, person) = each(("Déo", "deo"), ("Claudine", "claudine"), ("Gérard", "gerard"))
  tab = start_ride(rival: name)
  expect tab.texts(css(".theirs dt")) == [name]
  expect tab.attribute(css(".rival .towed"), "data-person") == person
}

test "the rules open and close" {
  tab = open_tab("/")
  tab.click("How to play")
  expect tab.has_text(css("dialog"), "up to 40 kg can be tucked low, and anything from 15 kg")
  expect tab.has_text(css("dialog"), "A bluff is 15 to 25 kg heaped, or 30 to 40 kg tucked.")
  expect tab.has_text(css("dialog"), "There's 5 kg on each village's first bundle.")
  expect tab.has_text(css("dialog"), "in over a third of those bundles, they're wary")
  tab.click("Got it")
  expect tab.count(css("dialog")) == 0
}

test "a player who thinks better of leaving keeps their ride" {
  tab = start_ride()
  dealt = hand(tab)
  tab.click("Change rival")
  tab.click("Keep riding")
  expect hand(tab) == dealt
}

test "a ride that's left in the middle of a slope does nothing to the next" {
  tab = start_ride()
  load(tab, hand(tab)[3])
  wait(each(100ms, 1s, 2s, 4s))
  leave(tab)
  tab.click("Ride with Claudine")
  wait(1m)
  expect headline(tab) == "Loading at Kamenge" and numbers(tab, ".yours dd") == [0]
  expect tab.count(css(".road [data-outcome]")) == 0
}

test "the sound is off until it's asked for, and can be cut off while the engine runs" {
  set_time_limit(120s)
  tab = start_ride()
  expect tab.attribute("Sound", "aria-pressed") == "false"
  tab.click("Sound")
  load(tab, hand(tab)[0])
  wait(1500ms)
  expect tab.attribute("Sound", "aria-pressed") == "true"
  tab.click("Sound")
  expect tab.attribute("Sound", "aria-pressed") == "false"
}

test "the page fits a small phone" {
  set_time_limit(120s)
  tab = open_tab("/")
  tab.resize(320, 640)
  expect not tab.overflows_horizontally(css("html"))
  tab.click("Ride with Claudine")
  tab.click("{hand(tab)[3]} kg bunch")
  expect not tab.overflows_horizontally(css("html"))
}

fn expect_opened_in_view(tab: BrowserTab) {
  expect tab.bounding_box(css("main")).y == 0.0 and not tab.overflows_horizontally(css("html"))
}

test "every screen opens at its top, whichever way a small phone is held" {
  set_time_limit(300s)
  (width, height) = each((320, 640), (640, 320))
  tab = open_tab("/")
  tab.resize(width, height)
  tab.click("Ride with Déo")
  expect_opened_in_view(tab)
  ride_to_summit(tab)
  expect_opened_in_view(tab)
  tab.click("See the takings")
  tab.click("Ride again")
  expect_opened_in_view(tab)
  load(tab, hand(tab)[0])
  leave(tab)
  expect_opened_in_view(tab)
}

test "random clicks and keys never break the page" {
  set_time_limit(480s)
  start_ride().run_random_steps(120)
}
