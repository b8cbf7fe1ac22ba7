import random
import test_tabs { BrowserTab, becomes_true, css, open_tab, wait }
import ./page_helpers {
  SameSeed, caption, hand, headline, leave, load, numbers, results_kept, ride_on, ride_past,
  ride_to_last_verdict, start_ride,
}
import ./seeds { Seeds }

with test_tabs

fn expect_record(tab: BrowserTab, words: Str) {
  tab.reload()
  expect tab.texts(css(".tally")) == [words]
}

// A tab that's frozen where it is, while those steps are taken in another.
fn left_behind(steps: fn(BrowserTab)) -> BrowserTab {
  tab = start_ride()
  other = open_tab("/", browser: "elsewhere")
  other.store(:local, "ride", tab.stored(:local, "ride"))
  steps(other)
  for key in other.stored_keys(:local) {
    tab.store(:local, key, other.stored(:local, key), is_heard: false)
  }

  other.close()
  tab
}

test "two tabs play the last village once, and count one ride" with Seeds = SameSeed { seed: 285 } {
  set_time_limit(120s)
  first = start_ride()
  ride_past(first, 6)
  second = open_tab("/")
  expect second.screen() == first.screen()
  cards = hand(first)
  second.click("{cards[0]} kg bunch")
  load(first, cards[2])
  expect second.count(css(".play button:enabled")) == 0
  for key in ["t", "h"] { second.press(key) }
  expect second.screen() == first.screen()

  ride_on(second)
  wait(1m)
  expect headline(first) == "The market is yours!" and second.screen() == first.screen()
  for tab in [first, second] { expect_record(tab, "You've won 1 of 1.") }
}

test "tabs that take turns show the same ride throughout, and the rival chooses once a village"
    with Seeds = SameSeed { seed: 7 } {
  set_time_limit(180s)
  tabs = [start_ride(), open_tab("/"), open_tab("/")]
  for village in 0..7 {
    load(tabs[village % 3], hand(tabs[0])[2])
    ride_on(tabs[(village + 1) % 3])
    wait(1s)
    expect tabs.all(tab => tab.screen() == tabs[0].screen())
  }

  // Each tab draws one seed as it opens, and one deals the ride. The rival loads seven times, and
  // has four chances to call.
  expect Seeds.draw.calls.size == 3 + 1 + 7 + 4
  tabs[0].click("Change rival")
  expect tabs.all(tab => tab.texts(css(".tally"))[0].ends_with(" of 1."))
}

test "a tab that has missed a move catches up, and can't play that village again" {
  tab = left_behind(other => ride_past(other, 1))
  saved = tab.stored(:local, "ride")
  expect headline(tab) == "Loading at Kamenge"
  load(tab, hand(tab)[0])
  wait(1m)
  expect headline(tab) == "Loading at Muberure" and tab.stored(:local, "ride") == saved
}

test "a tab that has missed a move catches up as it comes into view" {
  tab = left_behind(other => ride_past(other, 1))
  tab.hide()
  tab.show()
  expect headline(tab) == "Loading at Muberure"
}

test "a tab that wakes in mid-slope goes on from the saved slope, and not from its own"
    with Seeds = SameSeed { seed: 7 } {
  other = open_tab("/", browser: "elsewhere")
  other.click("Ride with Déo")
  ride_past(other, 2)
  load(other, hand(other)[0])
  later = other.stored(:local, "ride")
  tab = start_ride()
  load(tab, hand(tab)[0])
  tab.store(:local, "ride", later, is_heard: false)
  ride_on(tab)
  expect headline(tab) == "Loading at Rushubi"
}

test "a tab that has missed the ride's end can't play on, or count it again" {
  is_leaving = each(false, true)
  tab = left_behind(other => {
    load(other, hand(other)[0])
    leave(other)
  })

  if is_leaving { tab.click("Change rival") } else { load(tab, hand(tab)[0]) }
  expect tab.is_visible("Ride with Déo") and tab.count(css("dialog")) == 0
  expect_record(tab, "You've won 0 of 1.")
}

test "a first screen joins the ride that's under way, and can't deal over it" {
  is_heard = each(true, false)
  other = open_tab("/", browser: "elsewhere")
  other.click("Ride with Claudine")
  tab = open_tab("/")
  tab.store(:local, "ride", other.stored(:local, "ride"), is_heard: is_heard)
  if not is_heard { tab.click("Ride with Déo") }
  expect tab.screen() == other.screen()
}

test "a slow tab's save doesn't take a move back" {
  tab = start_ride()
  earlier = tab.stored(:local, "ride")
  ride_past(tab, 1)
  tab.store(:local, "ride", earlier)
  expect headline(tab) == "Loading at Muberure"
  tab.reload()
  expect headline(tab) == "Loading at Muberure"
}

test "a tab goes on with a slope when the one that was playing it is closed" {
  first = start_ride()
  second = open_tab("/")
  load(first, hand(first)[0])
  first.close()
  ride_on(second)
  expect headline(second) == "Loading at Muberure"
}

test "a tab that's out of sight doesn't play on behind another's rules" {
  tab = start_ride()
  unseen = open_tab("/")
  unseen.hide()
  load(tab, hand(tab)[0])
  tab.click("How to play")
  saved = tab.stored(:local, "ride")
  wait(1m)
  expect tab.stored(:local, "ride") == saved
  unseen.show()
  ride_on(unseen)

  // The tab with the rules open stays as it was until they're closed.
  expect tab.count(css(".road [data-outcome]")) == 0
  tab.click("Got it")
  expect headline(tab) == "Loading at Muberure"
}

test "leaving in two tabs at once is one loss" {
  first = start_ride()
  load(first, hand(first)[0])
  second = open_tab("/")
  for tab in [first, second] { tab.click("Change rival") }
  for tab in [first, second] { tab.click("Leave") }
  for tab in [first, second] { expect_record(tab, "You've won 0 of 1.") }
}

test "a ride isn't left for free once another tab has loaded" {
  first = start_ride()
  second = open_tab("/")
  first.click("Change rival")
  expect first.is_visible("It won't count as a win or a loss.")
  bunch = hand(second)[0]
  load(second, bunch)
  first.click("Leave")
  expect numbers(first, ".you .tag") == [bunch] and results_kept(first) == 0
}

test "an answer about one ride doesn't end the next" {
  first = start_ride()
  second = open_tab("/")
  first.click("Change rival")
  leave(second)
  second.click("Ride with Claudine")
  first.click("Leave")
  for tab in [first, second] { expect tab.texts(css(".theirs dt")) == ["Claudine"] }
}

test "once storage is full, only the tab that's playing has the ride" {
  first = start_ride()
  second = open_tab("/")
  first.set_storage_full(true)
  ride_past(first, 1)
  expect second.is_visible("Ride with Déo")

  // Neither tab's ride replaces the other's.
  first.set_storage_full(false)
  second.click("Ride with Claudine")
  ride_past(first, 1)
  expect headline(first) == "Loading at Nyambuye"
  second.reload()
  expect second.texts(css(".theirs dt")) == ["Claudine"]
}

test "the tab that loaded doesn't ride on, out of sight, behind another's dialog"
    with Seeds = SameSeed { seed: 285 } {
  set_time_limit(180s)
  (button, answer) =
    each(("Change rival", "Leave"), ("Change rival", "Keep riding"), ("How to play", "Got it"))
  first = start_ride()
  ride_past(first, 6)
  expect headline(first) == "Loading at Kinama" and caption(first).contains("You load first")
  second = open_tab("/")
  second.hide()
  load(first, hand(first)[2])
  saved = first.stored(:local, "ride")
  first.hide()
  second.show()
  second.click(button)
  wait(30s)
  expect second.stored(:local, "ride") == saved and results_kept(second) == 0

  second.click(answer)
  if answer != "Leave" { ride_on(second) }
  expect_record(second, "You've won {if answer == "Leave" { 0 } else { 1 }} of 1.")
}

test "the rival waits while the only tab is out of sight" with Seeds = SameSeed { seed: 7 } {
  tab = start_ride()
  load(tab, hand(tab)[0])
  saved = tab.stored(:local, "ride")
  tab.hide()
  wait(30s)
  expect tab.stored(:local, "ride") == saved
  tab.show()
  wait(1s)
  expect tab.count(css(".rival .tag")) == 1
}

// Everything that the browser has of the ride, the record and the memories.
fn all_stored(tab: BrowserTab) -> List<Text?> {
  tab.stored_keys(:local).map(key => tab.stored(:local, key))
}

test "at every moment of a ride, nothing moves until a tab is in view with no dialog open"
    with Seeds = SameSeed { seed: 34 } {
  set_time_limit(300s)
  tabs = [start_ride(), open_tab("/")]
  tabs[1].hide()
  var rng = random.new(1), at = 0, headlines = Set<Text>()
  while tabs[at].count(css(".poster")) == 0 {
    // The tab that made the last move goes out of sight, and either one comes back.
    headlines.add(headline(tabs[at]))
    before = all_stored(tabs[at])
    tabs[at].hide()
    wait(10s)
    at = rng.below(2)
    tab = tabs[at]
    tab.show()
    if rng.chance(0.3) {
      tab.click("How to play")
      wait(10s)
      tab.click("Got it")
    }

    expect all_stored(tab) == before
    if tab.is_visible("Ride on") {
      tab.click("Ride on")
    } else if headline(tab).starts_with("Loading") and tab.count(css(".hand :enabled")) > 0 {
      load(tab, hand(tab)[2])
    }

    expect becomes_true(5s, () => all_stored(tab) != before)
  }

  for moment in ["Déo calls!", "The engine groans!", "The lorry pulls you both"] {
    expect headlines.has(moment)
  }

  expect results_kept(tabs[at]) == 1
}

// A ride with Déo whose first village was played while storage was full. There's room again now.
fn interrupted_ride() -> BrowserTab {
  tab = start_ride()
  tab.set_storage_full(true)
  ride_past(tab, 1)
  tab.set_storage_full(false)
  tab
}

fn expect_reload_keeps(tab: BrowserTab, village: Str) {
  before = tab.screen()
  tab.reload()
  expect tab.screen() == before and headline(tab) == "Loading at {village}"
  expect tab.texts(css(".theirs dt")) == ["Déo"]
}

test "a ride that full storage interrupted is kept again after another tab's has been left" {
  first = interrupted_ride()
  leave(start_ride(rival: "Claudine"))
  ride_past(first, 1)
  expect_reload_keeps(first, "Nyambuye")
  expect results_kept(first) == 0
}

test "a ride that full storage interrupted waits for another tab's to end, and is then kept" {
  set_time_limit(120s)
  first = interrupted_ride()
  second = start_ride(rival: "Claudine")
  ride_past(first, 1)
  second.reload()
  expect second.texts(css(".theirs dt")) == ["Claudine"]
  leave(second)
  ride_past(first, 1)
  expect_reload_keeps(first, "Rushubi")
}

test "a ride that's kept again is joined by a tab that's showing another's summit"
    with Seeds = SameSeed { seed: 285 } {
  set_time_limit(120s)
  first = interrupted_ride()
  second = start_ride(rival: "Claudine")
  ride_to_last_verdict(second)
  ride_on(second)
  expect headline(second) == "The market is yours!"
  ride_past(first, 1)
  for tab in [first, second] {
    expect headline(tab) == "Loading at Nyambuye" and tab.texts(css(".theirs dt")) == ["Déo"]
  }

  leave(second)
  for tab in [first, second] {
    expect tab.texts(css("#about-deo .tally")) == ["You've won 0 of 1."]
    expect tab.texts(css("#about-claudine .tally")) == ["You've won 1 of 1."]
  }
}

test "the rival acts 0.7 seconds after your load, or 1.2 if the window that you loaded in has closed"
    with Seeds = SameSeed { seed: 7 } {
  (is_closed, delay) = each((false, 700ms), (true, 1200ms))
  first = start_ride()
  second = open_tab("/")
  load(first, hand(first)[0])
  if is_closed { first.close() }
  wait(delay - 1ms)
  expect second.count(css(".rival .tag")) == 0
  wait(1ms)
  expect second.count(css(".rival .tag")) == 1
}
