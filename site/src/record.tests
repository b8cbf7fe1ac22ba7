import random
import test_tabs { BrowserTab, becomes_true, css, open_tab, wait }
import ./page_helpers {
  SameSeed, hand, headline, leave, load, results_kept, ride_past, ride_text, ride_to_last_verdict,
  ride_to_summit, start_ride,
}
import ./people { person_of }
import ./rules/rival { Rival }
import ./seeds { Seeds }

with test_tabs

test "a finished ride is counted once, against its own rival, and one left at once isn't" {
  set_time_limit(120s)
  tab = start_ride(rival: "Claudine")

  // Another tab saves its rides in the meantime.
  tab.store(:local, "record", `{"by_rival":{"claudine":{"won":2,"ridden":5}}}`)
  ride_to_summit(tab)
  won = if headline(tab) == "The market is yours!" { 3 } else { 2 }
  wait(1m)
  tab.click("Ride again")
  tab.reload()
  leave(tab)
  expect tab.texts(css(".tally")) == ["You've won {won} of 6."]
  expect tab.count(css("#about-claudine .tally")) == 1
}

test "a ride that's left on the last slope is a loss, however long the player hesitates"
    with Seeds = SameSeed { seed: 285 } {
  set_time_limit(120s)
  answer = each("Leave", "Keep riding")
  tab = start_ride()
  ride_to_last_verdict(tab)
  tab.click("Change rival")
  wait(1m)
  expect tab.is_visible("It will count as a loss.")
  tab.click(answer)
  wait(1m)
  tab.reload()

  // By this seed, the player was about to win.
  expect tab.texts(css(".tally")) == ["You've won {if answer == "Leave" { 0 } else { 1 }} of 1."]
}

test "leaving is free until your first bunch, and a loss from then on" {
  tab = open_tab("/")
  tab.store(:local, "record", `{"by_rival":{"deo":{"won":2,"ridden":5}}}`)
  tab.click("Ride with Déo")
  tab.click("{hand(tab)[0]} kg bunch")
  tab.click("Change rival")
  expect tab.is_visible("It won't count as a win or a loss.")
  tab.click("Leave")
  expect tab.texts(css(".tally")) == ["You've won 2 of 5."]

  tab.click("Ride with Déo")
  load(tab, hand(tab)[0])
  tab.click("Change rival")
  expect tab.is_visible("It will count as a loss.")
  tab.click("Keep riding")
  expect results_kept(tab) == 0
  leave(tab)
  expect tab.texts(css(".tally")) == ["You've won 2 of 6."]
  tab.reload()
  expect tab.texts(css("#about-deo .tally")) == ["You've won 2 of 6."]
}

test "the rival's first bunch doesn't make leaving a loss" with Seeds = SameSeed { seed: 1 } {
  tab = start_ride()
  expect tab.count(css(".rival .tag")) == 1
  tab.click("Change rival")
  expect tab.is_visible("It won't count as a win or a loss.")
  tab.click("Leave")
  expect tab.is_visible("Ride with Déo") and tab.count(css(".tally")) == 0
}

test "it's a loss to leave at a later village, before loading there" {
  tab = start_ride(rival: "Claudine")
  ride_past(tab, 1)
  tab.click("Change rival")
  expect tab.is_visible("It will count as a loss.")
  tab.click("Leave")
  expect tab.texts(css("#about-claudine .tally")) == ["You've won 0 of 1."]
}

test "the summit is reached even if the record can't be saved" {
  set_time_limit(120s)
  tab = start_ride()
  tab.set_storage_full(true)
  ride_to_summit(tab)
  expect tab.is_visible("Ride again")
}

test "a damaged record is treated as none" {
  tab = open_tab("/")
  tab.store(:local, "record", "bananas")
  tab.reload()
  expect tab.is_visible("Ride with Déo") and tab.count(css(".tally")) == 0
}

test "the summit is reached even if the saved count can go no higher" {
  set_time_limit(120s)
  tab = start_ride()
  tab.store(:local, "record", `{"by_rival":{"deo":{"won":2,"ridden":4294967295}}}`)
  ride_to_summit(tab)
  tab.click("Change rival")
  expect tab.texts(css(".tally")) == ["You've won 2 of 4294967295."]
}

test "a ride that's been counted isn't played again, even if it's back in storage" {
  tab = start_ride()
  load(tab, hand(tab)[0])
  earlier = tab.stored(:local, "ride")
  leave(tab)
  tab.store(:local, "ride", earlier)
  tab.reload()
  expect tab.texts(css(".tally")) == ["You've won 0 of 1."]
}

test "rides that are dealt alike are each counted" with Seeds = SameSeed { seed: 7 } {
  tab = open_tab("/")
  for _ in 0..3 {
    tab.click("Ride with Déo")
    load(tab, hand(tab)[0])
    leave(tab)
    tab.reload()
  }

  expect tab.texts(css(".tally")) == ["You've won 0 of 3."]
}

// What the first screen says of Déo, Claudine and Gérard.
fn tallies(tab: BrowserTab) -> List<Text> {
  expect tab.is_visible("Ride with Déo")
  Rival.all.map(rival => tab.texts(css("#about-{rival.name} .tally")).join(""))
}

fn lose_to(tab: BrowserTab, rival: Rival, is_full: Bool = false) {
  tab.click("Ride with {person_of(rival).called}")
  load(tab, hand(tab)[0])
  tab.set_storage_full(is_full)
  leave(tab)
  tab.set_storage_full(false)
}

fn expect_kept(tabs: [BrowserTab], expected: List<Text>) {
  for tab in tabs { expect tallies(tab) == expected }
  for tab in tabs {
    tab.reload()
    expect tallies(tab) == expected
  }
}

test "every tab's results are kept after storage has once been full" {
  set_time_limit(120s)
  (first, second) = (open_tab("/"), open_tab("/"))
  lose_to(first, :deo, is_full: true)
  lose_to(second, :claudine)
  for _ in 0..3 { lose_to(first, :gerard) }
  expect_kept([first, second], ["You've won 0 of 1.", "You've won 0 of 1.", "You've won 0 of 3."])
}

test "a refused result and two kept ones are added to an earlier record" {
  set_time_limit(120s)
  (first, second) = (open_tab("/"), open_tab("/"))
  first.store(:local, "record", `{"by_rival":{"gerard":{"won":2,"ridden":5}},"last_ride_id":"a1"}`)
  lose_to(first, :gerard, is_full: true)
  for tab in [second, first] { lose_to(tab, :gerard) }
  expect_kept([first, second], ["", "", "You've won 2 of 8."])
}

fn words_for(losses: [Rival]) -> List<Text> {
  Rival.all.map(rival => {
    ridden = losses.count(it => it == rival)
    if ridden == 0 { "" } else { "You've won 0 of {ridden}." }
  })
}

test "whatever storage refuses, each tab shows every kept result and its own refused ones, once" {
  set_time_limit(300s)
  var rng = random.new(each(0..3))
  tabs = [open_tab("/"), open_tab("/"), open_tab("/")]
  var kept = List<Rival>(), refused = List.filled(3, List<Rival>())
  for _ in 0..12 {
    (at, rival) = (rng.below(3), Rival.all[rng.below(3)])
    (is_full, is_loaded) = (rng.chance(0.4), rng.chance(0.8))
    tab = tabs[at]
    tab.set_storage_full(is_full)
    tab.click("Ride with {person_of(rival).called}")
    if is_loaded {
      load(tab, hand(tab)[0])
      refused[at].push(rival)
    }

    leave(tab)
    if not is_full { kept.append(replace(edit refused[at], [])) }
    if rng.chance(0.15) {
      tab.reload()
      refused[at].clear()
    }

    for number, other in tabs { expect tallies(other) == words_for(kept + refused[number]) }
  }

  expect tallies(open_tab("/")) == words_for(kept)
}

test "two tabs that save their results at the same moment keep both" {
  (tab, other) = (open_tab("/"), open_tab("/", browser: "elsewhere"))
  lose_to(tab, :deo)
  rival = each(Rival.deo, :gerard)
  lose_to(other, rival)
  for key in other.stored_keys(:local) { tab.store(:local, key, other.stored(:local, key)) }
  expect_kept([tab], words_for([:deo, rival]))
}

test "a ride that's been counted isn't counted again, however many have come since" {
  tab = start_ride()
  load(tab, hand(tab)[0])
  earlier = tab.stored(:local, "ride")
  leave(tab)
  lose_to(tab, :gerard)
  tab.store(:local, "ride", earlier)
  if tab.is_visible("Change rival") { leave(tab) }
  expect_kept([tab], words_for([:deo, :gerard]))
}

test "the ride that an earlier record counted last isn't played again" {
  tab = open_tab("/")
  tab.store(:local, "record", `{"by_rival":{"deo":{"won":0,"ridden":1}},"last_ride_id":"a1"}`)
  tab.store(:local, "ride", ride_text(:deo, 42, [], :choosing))
  expect_kept([tab], words_for([:deo]))
}

test "a damaged result is left out, and the others stay" {
  tab = open_tab("/")
  tab.store(:local, "result/a1", `{"rival":"deo","is_won":true}`)
  tab.store(:local, "result/a2", each("bananas", `{"rival":"nobody","is_won":true}`))
  expect_kept([tab], ["You've won 1 of 1.", "", ""])
}

test "a tab that has missed a result shows it on coming into view" {
  tab = open_tab("/")
  tab.hide()
  tab.store(:local, "result/a1", `{"rival":"deo","is_won":true}`, is_heard: false)
  tab.show()
  expect tallies(tab)[0] == "You've won 1 of 1."
}

test "the player is told once that results were refused, until that's dismissed or they're kept" {
  notice = "Your changes couldn't be saved on this device."
  tab = open_tab("/")
  lose_to(tab, :deo)
  expect not tab.is_visible(notice)
  tab.set_storage_full(true)
  for _ in 0..2 {
    tab.click("Ride with Déo")
    load(tab, hand(tab)[0])
    leave(tab)
  }

  wait(1m)
  expect tab.is_visible(notice) and tab.count("Dismiss") == 1
  tab.set_storage_full(false)
  if each(true, false) { tab.click("Dismiss") } else { lose_to(tab, :deo) }
  expect becomes_true(1s, () => not tab.is_visible(notice))
}

test "a win that full storage refused is kept as the next ride begins"
    with Seeds = SameSeed { seed: 285 } {
  set_time_limit(120s)
  notice = "Your changes couldn't be saved on this device."
  first = start_ride()
  ride_past(first, 6)
  expect headline(first) == "Loading at Kinama"
  first.set_storage_full(true)
  ride_past(first, 1)
  expect headline(first) == "The market is yours!" and first.is_visible(notice)
  second = open_tab("/")
  expect tallies(second) == ["", "", ""]

  first.set_storage_full(false)
  first.click("Ride again")
  expect becomes_true(1s, () => not first.is_visible(notice))
  for tab in [first, second] { expect headline(tab) == "Loading at Kamenge" }
  leave(first)
  expect_kept([first, second], ["You've won 1 of 1.", "", ""])
}

test "results are counted and added to when the old totals can't be read" {
  tab = open_tab("/")
  tab.store(:local, "record", "bananas")
  tab.store(:local, "result/a1", `{"rival":"deo","is_won":true}`)
  tab.store(:local, "result/a2", `{"rival":"deo","is_won":false}`)
  expect_kept([tab], ["You've won 1 of 2.", "", ""])
  lose_to(tab, :deo)
  expect_kept([tab], ["You've won 1 of 3.", "", ""])
}
