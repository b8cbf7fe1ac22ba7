import test_tabs { becomes_true, css, open_tab, wait }
import ./page_helpers {
  SameSeed, hand, headline, load, numbers, results_kept, ride_on, ride_past, ride_to_summit,
  start_ride, wait_for_turn,
}
import ./seeds { Seeds }

with test_tabs

test "the page opens into the unfinished ride, which goes on as it would have"
    with Seeds = SameSeed { seed: 7 } {
  set_time_limit(120s)
  unbroken = open_tab("/", browser: "another")
  unbroken.click("Ride with Gérard")
  ride_to_summit(unbroken)

  tab = start_ride(rival: "Gérard")
  ride_past(tab, 3)
  before = tab.screen()
  tab.click("{hand(tab)[0]} kg bunch")

  // A new deal would come from this seed.
  Seeds.draw.answer_next(8)
  tab.reload()
  expect headline(tab) == "Loading at Rushubi" and tab.screen() == before
  ride_past(tab, 4)
  expect tab.count(css(".slopes tbody tr")) == 7 and tab.screen() == unbroken.screen()
}

test "a ride outlasts a closed tab, and Back, and neither counts" {
  first = start_ride()
  ride_past(first, 1)
  before = first.screen()
  first.close()
  tab = open_tab("/")
  expect tab.screen() == before
  tab.visit("/?again")
  tab.back()
  expect tab.screen() == before and results_kept(tab) == 0
}

test "a loaded bunch is never chosen again" with Seeds = SameSeed { seed: 1 } {
  set_time_limit(120s)
  tab = start_ride(rival: "Claudine")
  (before, saved) = (tab.screen(), tab.stored(:local, "ride"))
  for chance in 0..10 {
    Seeds.draw.answer_next(100 + chance)
    tab.reload()
    wait(5s)
    expect tab.screen() == before and tab.stored(:local, "ride") == saved
    expect tab.texts(css(".rival .tag")) == ["?"]
  }

  bunch = hand(tab)[0]
  load(tab, bunch)
  tab.reload()
  expect numbers(tab, ".you .tag") == [bunch] and not hand(tab).has(bunch)
  ride_on(tab)
  expect headline(tab) == "Loading at Muberure" and tab.count(css(".road [data-outcome]")) == 1
}

// Each different screen of a ride, in order. The tab may be reloaded as each one appears.
fn screens_of_ride(browser: Str, is_reloaded: Bool) -> List<Text> {
  tab = open_tab("/", browser: browser)
  tab.click("Ride with Déo")
  var screens = List<Text>()
  while tab.count(css(".poster")) == 0 {
    shown = tab.screen()
    screens.push(shown)
    if is_reloaded { tab.reload() }
    expect tab.screen() == shown
    if tab.is_visible("Ride on") {
      tab.click("Ride on")
    } else if tab.is_visible("Call the bluff") {
      tab.click("Call the bluff")
    } else if headline(tab).starts_with("Loading") {
      load(tab, hand(tab)[2])
    }

    expect becomes_true(5s, () => tab.screen() != shown)
  }

  wait(3s)
  screens.push(tab.screen())
  tab.reload()
  expect tab.texts(css(".tally")) == ["You've won 1 of 1."]
  screens
}

test "a reload at every moment of a ride changes nothing that's shown, and the ride counts once"
    with Seeds = SameSeed { seed: 34 } {
  set_time_limit(300s)
  screens = screens_of_ride("steady", false)
  for moment in [
    "Hold tight", "The engine groans", "Ride on", "On to", "pulls you both", "You called",
    "Déo calls!",
  ] {
    expect screens.any(screen => screen.contains(moment))
  }

  expect screens_of_ride("restless", true) == screens
}

test "a falter waits again, and its bunch is sold once" with Seeds = SameSeed { seed: 309 } {
  tab = start_ride()
  load(tab, 30)
  ride_on(tab)
  load(tab, 35)
  wait_for_turn(tab)
  tab.reload()
  wait(1m)
  expect headline(tab) == "You let go and push"
  expect tab.texts(css(".caption p")) == [
    "Your 65 kg and Déo's 60 kg make 125 kg, and the limit is 75 kg. You sell a 35 kg bunch for just 350 francs.",
  ]
  ride_on(tab)
  expect numbers(tab, ".you .tag") == [30] and numbers(tab, ".yours dd") == [30]
}
