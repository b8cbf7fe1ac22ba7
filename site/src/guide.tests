import test_tabs { becomes_true, css, wait }
import ./page_helpers {
  SameSeed, hand, load, results_kept, ride_on, ride_past, ride_to_last_verdict, start_ride,
}
import ./seeds { Seeds }

with test_tabs

test "the last slope waits behind the rules, and plays out however they're closed" {
  set_time_limit(120s)
  is_escaped = each(false, true)
  tab = start_ride()
  ride_past(tab, 6)
  load(tab, hand(tab)[2])
  tab.click("How to play")
  wait(1m)
  expect tab.count(css(".road [data-outcome]")) == 6 and results_kept(tab) == 0

  if is_escaped { tab.press("escape") } else { tab.click("Got it") }
  expect becomes_true(5s, () => tab.count(css(".road [data-outcome]")) == 7)
  ride_on(tab)
  expect tab.is_visible("Ride again") and results_kept(tab) == 1
}

test "the rival doesn't load behind the rules" with Seeds = SameSeed { seed: 7 } {
  tab = start_ride()
  load(tab, hand(tab)[0])
  tab.click("How to play")
  wait(1m)
  expect tab.count(css(".rival .tag")) == 0
  tab.click("Got it")
  wait(1s)
  expect tab.count(css(".rival .tag")) == 1
}

test "the summit isn't reached behind the rules, even once the last slope is decided" {
  set_time_limit(120s)
  tab = start_ride()
  ride_to_last_verdict(tab)
  tab.click("How to play")
  wait(1m)
  expect tab.count(css(".poster")) == 0 and results_kept(tab) == 0
  tab.click("Got it")
  wait(2s)
  expect tab.count(css(".poster")) == 1 and not tab.is_visible("Ride again")
}
