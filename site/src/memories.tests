import json
import random { Rng }
import test_tabs { BrowserTab, becomes_true, css, open_tab, wait }
import ./page_helpers {
  SameSeed, calling_seed, caption, headline, heaps, leading_deal, leave, load, open_ride,
  passing_seed, ride_on, ride_past, ride_text, seed_by_which, start_ride, tucks, winnings,
}
import ./phase { Phase }
import ./rules/cards { Bunch, Bundle, Wrap }
import ./rules/diary { Diary, Move }
import ./rules/game { deal }
import ./rules/helpers { move_at_random, remembering }
import ./seeds { Seeds }
import ./story { recollection }

with test_tabs

fn store_memory(tab: BrowserTab, rival: Rival, bluffs: Int, bundles: Int) {
  tab.store(:local, "memory/{rival.name}", json.encode(remembering(bluffs, bundles)))
}

fn memories_shown(tab: BrowserTab) -> List<Text> {
  expect tab.is_visible("Ride with Déo")
  Rival.all.map(rival => tab.texts(css("#about-{rival.name} .memory")).join(""))
}

test "a ride to the summit leaves its rival remembering the four bundles that you loaded first"
    with Seeds = SameSeed { seed: 154 } {
  set_time_limit(120s)
  tab = start_ride()
  for (bunch, wrap) in [
    (35, Wrap.tucked),
    (15, :heaped),
    (10, :tucked),
    (25, :heaped),
    (20, :heaped),
    (30, :tucked),
    (50, :heaped),
  ] {
    load(tab, bunch, wrap)
    ride_on(tab)
  }

  tab.click("Change rival")
  expect memories_shown(tab) == ["Remembers 2 bluffs in 4 bundles.", "", ""]
  tab.reload()
  expect memories_shown(tab) == ["Remembers 2 bluffs in 4 bundles.", "", ""]
}

test "a ride that's left adds what was uncovered, and changes no other rival's memory"
    with Seeds = SameSeed { seed: calling_seed } {
  set_time_limit(120s)
  rival = each(Rival.all)
  tab = open_ride(rival, leading_deal, [])
  for other in Rival.all { store_memory(tab, other, 0, 2) }
  load(tab, 35, :tucked)
  wait(1s)
  leave(tab)
  tab.reload()
  var expected = List<Text>.filled(3, "Remembers 0 bluffs in 2 bundles.")
  expected[Int(rival)] = "Remembers 1 bluff in 3 bundles."
  expect memories_shown(tab) == expected
}

test "a bundle that's still under leaves isn't remembered, even once you leave"
    with Seeds = SameSeed { seed: passing_seed } {
  tab = open_ride(:deo, leading_deal, [])
  load(tab, each(10, 35), :tucked)
  wait(1s)
  leave(tab)
  expect memories_shown(tab) == ["", "", ""] and tab.stored(:local, "memory/deo") is none
}

test "a falter's bundles are remembered at once" {
  moves = [tucks(:you, 35), heaps(:rival, 50)]
  tab = open_ride(:deo, leading_deal, moves, phase: :climbing)
  expect becomes_true(5s, () => headline(tab) == "The engine groans!")
  leave(tab)
  expect memories_shown(tab) == ["Remembers 1 bluff in 1 bundle.", "", ""]
}

// A whole ride with no falter, in which both load their lightest card, disguised if it can be.
fn quiet_ride(seed: Int) -> List<Move> {
  var game = deal(seed), moves = List<Move>()
  while game.turn is :load(side) {
    bundle = Bundle.disguised(game.rider(side).hand()[0])
    expect game.load(side, bundle)
    moves.push(:load(side, bundle))
    if game.turn == :climb {
      expect game.climb().outcome == :pulled
      moves.push(:climb(:pulled))
    }
  }

  moves
}

test "the bundles that stay hidden to the end are remembered only as the summit opens" {
  is_reached = each(false, true)
  tab = open_ride(:deo, 7, quiet_ride(7), phase: :arriving)
  if is_reached {
    wait(5s)
    tab.click("Change rival")
  } else {
    leave(tab)
  }

  // You loaded first with 5 kg tucked, 15 and 25 kg heaped, and 35 kg tucked.
  expect memories_shown(tab)[0]
    == if is_reached { "Remembers 3 bluffs in 4 bundles, and is wary." } else { "" }
}

test "a memory that can't be read starts empty, and the others and the record stay"
    with Seeds = SameSeed { seed: calling_seed } {
  tab = open_tab("/")
  tab.store(:local, "record", `{"by_rival":{"deo":{"won":2,"ridden":5}}}`)
  tab.store(:local, "memory/deo", each("bananas", `{"rides":{"a":["bluff",7]}}`))
  store_memory(tab, :gerard, 3, 8)
  tab.reload()
  gerards = "Remembers 3 bluffs in 8 bundles, and is wary."
  expect memories_shown(tab) == ["", "", gerards]
  expect tab.texts(css(".tally")) == ["You've won 2 of 5."]

  Seeds.draw.answer_next(leading_deal)
  tab.click("Ride with Déo")
  load(tab, 10, :tucked)
  wait(1s)
  leave(tab)
  expect memories_shown(tab) == ["Remembers 0 bluffs in 1 bundle.", "", gerards]
}

test "a bundle isn't remembered again when its ride is back in storage, even after another ride"
    with Seeds = SameSeed { seed: calling_seed } {
  tab = open_ride(:deo, leading_deal, [tucks(:you, 35)], phase: :rival_loading)
  earlier = tab.stored(:local, "ride")
  wait(1s + 500ms)
  leave(tab)
  Seeds.draw.answer_next(leading_deal)
  tab.click("Ride with Déo")
  load(tab, 10, :tucked)
  wait(1s)
  leave(tab)

  // The record would keep it from being played again.
  tab.store(:local, "result/a1", none)
  tab.store(:local, "ride", earlier)
  expect becomes_true(5s, () => headline(tab) == "Déo calls!")
  leave(tab)
  expect memories_shown(tab)[0] == "Remembers 1 bluff in 2 bundles."
}

test "two rides that full storage has left side by side are each remembered once"
    with Seeds = SameSeed { seed: calling_seed } {
  set_time_limit(120s)
  first = open_ride(:deo, leading_deal, [])
  second = open_tab("/")
  first.set_storage_full(true)
  load(first, 35, :tucked)
  wait(1s)
  first.set_storage_full(false)
  Seeds.draw.answer_next(leading_deal)
  second.click("Ride with Déo")
  load(second, 10, :tucked)
  for tab in [first, second] { ride_on(tab) }
  for tab in [first, second] { leave(tab) }
  second.reload()
  for tab in [first, second] {
    expect memories_shown(tab)[0] == "Remembers 1 bluff in 2 bundles."
  }
}

test "what full storage refused is remembered in the tab, and kept once there's room"
    with Seeds = SameSeed { seed: calling_seed } {
  tab = open_ride(:deo, leading_deal, [])
  store_memory(tab, :deo, 0, 2)
  tab.set_storage_full(true)
  load(tab, 35, :tucked)
  wait(1s)
  leave(tab)
  expect memories_shown(tab)[0] == "Remembers 1 bluff in 3 bundles."
  tab.set_storage_full(false)
  tab.click("Ride with Déo")
  leave(tab)
  tab.reload()
  expect memories_shown(tab)[0] == "Remembers 1 bluff in 3 bundles."
}

test "a ride that was saved before there were memories adds what it had already shown" {
  tab = open_ride(:deo, leading_deal, [tucks(:you, 35), :call(:rival)], phase: :rival_calling)
  expect tab.stored(:local, "memory/deo") == `{"rides":{"a1":["bluff"]}}`
}

test "a tab that has missed a ride shows what the rival remembers of it" {
  tab = open_ride(:deo, leading_deal, [])
  tab.store(:local, "ride", none, is_heard: false)
  tab.store(:local, "memory/deo", json.encode(remembering(1, 2)), is_heard: false)
  tab.hide()
  tab.show()
  expect memories_shown(tab)[0] == "Remembers 1 bluff in 2 bundles."
}

// Rides on from Kamenge, and through Muberure, where the rival loads first.
fn ride_to_nyambuye(tab: BrowserTab) {
  ride_on(tab)
  load(tab, 5, :tucked)
  ride_on(tab)
  expect headline(tab) == "Loading at Nyambuye"
}

test "a rival grows wary in mid-ride, and no reload or tab has the bluff counted again"
    with Seeds = SameSeed { seed: calling_seed } {
  set_time_limit(120s)
  tab = open_ride(:deo, leading_deal, [])
  store_memory(tab, :deo, 2, 4)
  expect caption(tab).starts_with("You load first, and Déo is watching.")
  load(tab, 35, :tucked)
  wait(1s)
  expect headline(tab) == "Déo calls!"
  ride_to_nyambuye(tab)
  for _ in 0..10 {
    expect caption(tab).ends_with("You load first, and Déo is wary.")
    tab.reload()
  }

  second = open_tab("/")
  expect second.screen() == tab.screen()
  leave(second)
  for either in [tab, second] {
    expect memories_shown(either) == ["Remembers 3 bluffs in 5 bundles, and is wary.", "", ""]
    expect either.texts(css(".tally")) == ["You've won 0 of 1."]
  }
}

test "an honest bundle ends a rival's wariness in mid-ride"
    with Seeds = SameSeed { seed: calling_seed } {
  tab = open_ride(:claudine, leading_deal, [])
  store_memory(tab, :claudine, 3, 8)
  expect caption(tab).starts_with("You load first, and Claudine is wary.")
  load(tab, 10, :tucked)
  wait(1s)
  expect headline(tab) == "Claudine calls!"
  ride_to_nyambuye(tab)
  expect caption(tab).ends_with("You load first, and Claudine is watching.")
}

// Whether the rival calls that first tuck, by a chance that only a wary one takes.
fn is_called(rival: Rival, bunch: Int, bluffs: Int, bundles: Int) -> Bool {
  tab = open_ride(rival, leading_deal, [], browser: "{bunch}, {bluffs} in {bundles}")
  for other in Rival.all { store_memory(tab, other, 9, 9) }
  store_memory(tab, rival, bluffs, bundles)
  load(tab, bunch, :tucked)
  Seeds.draw.answer_next(seed_by_which(rival, false, true))
  wait(750ms)
  is_calling = headline(tab).ends_with("calls!")
  tab.close()
  is_calling
}

test "a rival calls by their own memory" with Seeds = SameSeed { seed: 7 } {
  set_time_limit(120s)
  rival = each(Rival.all)
  expect is_called(rival, 10, 6, 10) and not is_called(rival, 10, 1, 10)
}

test "the bundle that's being judged doesn't tip a rival's wariness either way"
    with Seeds = SameSeed { seed: 7 } {
  expect not is_called(:deo, 35, 2, 4) and is_called(:deo, 10, 3, 8)
}

// Two windows choose for Claudine about your tuck at Kamenge, one to call and one to pass, before
// either hears of the other. The one that isn't returned has closed as soon as it saved.
fn after_both_choose(bunch: Bunch, is_caller_returned: Bool, is_call_last: Bool) -> BrowserTab {
  windows = ["elsewhere", "tab"].map(browser => {
    tab = open_ride(:claudine, leading_deal, [], browser: browser)
    store_memory(tab, :claudine, 2, 4)
    tab
  })

  (other, tab) = (windows[0], windows[1])
  tuck_before_choice(other, bunch, not is_caller_returned)
  (ride, memory) = (other.stored(:local, "ride"), other.stored(:local, "memory/claudine"))
  other.close()
  tuck_before_choice(tab, bunch, is_caller_returned)
  if is_call_last != is_caller_returned { tab.store(:local, "ride", ride) }
  if not is_caller_returned { tab.store(:local, "memory/claudine", memory) }
  tab
}

fn tuck_before_choice(tab: BrowserTab, bunch: Bunch, is_called: Bool) {
  load(tab, bunch, :tucked)
  Seeds.draw.answer_next(if is_called { calling_seed } else { passing_seed })
  wait(750ms)
  expect (headline(tab) == "Claudine calls!") == is_called
}

test "when one window calls for the rival and one passes, her memory follows the story that stands"
    with Seeds = SameSeed { seed: passing_seed } {
  set_time_limit(120s)
  is_call_last = each(false, true)
  tab = after_both_choose(35, each(true, false), is_call_last)
  windows = [tab, open_tab("/")]
  expect becomes_true(10s, () => headline(tab) == "The lorry pulls you both")
  for window in windows {
    expect window.count(css(".you .bare")) == if is_call_last { 1 } else { 0 }
    expect window.count(css(".you .tucked")) == if is_call_last { 0 } else { 1 }
    expect winnings(window) == if is_call_last { [0, 5] } else { [0, 0] }
  }

  leave(tab)
  words = if is_call_last {
    "Remembers 3 bluffs in 5 bundles, and is wary."
  } else {
    "Remembers 2 bluffs in 4 bundles."
  }

  for window in windows {
    expect memories_shown(window)[1] == words
    window.reload()
    expect memories_shown(window)[1] == words
  }
}

test "a bundle whose call was undone is remembered once the summit uncovers it"
    with Seeds = SameSeed { seed: passing_seed } {
  set_time_limit(120s)
  tab = after_both_choose(10, true, false)
  ride_on(tab)
  ride_past(tab, 6)
  tab.click("Change rival")
  expect memories_shown(tab)[1] == "Remembers 2 bluffs in 8 bundles."
}

// Plays on at random, until both have loaded at that village.
fn wandered(take diary: Diary, village: Int, call_rate: F64, edit rng: Rng) -> Diary {
  while diary.game.climbs.size < village or diary.game.turn != :climb {
    move_at_random(edit diary, edit rng, call_rate)
  }

  diary
}

// What Déo's button should say, going by which of your first bundles have lost their leaves.
fn recollection_of(diary: Diary) -> Text {
  bared = diary.game.you.outline().seen_bundles()
  firsts = diary.game.wagers.filter(wager => wager.owner == :you and bared.has(wager.bundle))
  recollection(remembering(firsts.count(wager => wager.bundle.is_bluff()), firsts.size)) else ""
}

type News = heard | missed | found_on_reload | left_elsewhere

test "however a ride forks, its rival remembers just what the story that stands has uncovered" {
  set_time_limit(300s)
  seed = each(12..20)
  var rng = random.new(seed)
  village = 1 + rng.below(5)
  shared = wandered(Diary(seed), village - 1, 0.3, edit rng)
  undone = wandered(shared, village, 0.9, edit rng)
  standing = wandered(shared, village + 1, 0.1, edit rng)
  for news in News.all {
    tab = open_ride(:deo, seed, undone.moves, phase: :setting_off, browser: news.name)
    phase = if news == :left_elsewhere { Phase.title } else { Phase.setting_off }
    is_heard = news is :heard | :left_elsewhere
    tab.store(:local, "ride", ride_text(:deo, seed, standing.moves, phase), is_heard: is_heard)
    if news == :found_on_reload { tab.reload() }
    if news != :left_elsewhere { leave(tab) }
    expect memories_shown(tab)[0] == recollection_of(standing)
    tab.reload()
    expect memories_shown(tab)[0] == recollection_of(standing)
    tab.close()
  }
}

test "an undone call is forgotten even if storage is full by then, and that's kept once there's room"
    with Seeds = SameSeed { seed: calling_seed } {
  tab = open_ride(:deo, leading_deal, [tucks(:you, 35), :call(:rival)], phase: :rival_calling)
  tab.set_storage_full(true)
  tab.store(
    :local,
    "ride",
    ride_text(:deo, leading_deal, [tucks(:you, 35), tucks(:rival, 30)], :title),
  )
  store_memory(tab, :gerard, 0, 1)
  expect memories_shown(tab) == ["", "", "Remembers 0 bluffs in 1 bundle."]
  tab.set_storage_full(false)
  tab.click("Ride with Déo")
  leave(tab)
  tab.reload()
  expect memories_shown(tab)[0] == ""
}

test "what a tab couldn't save of a ride doesn't replace the word of the tab that finished it" {
  tab = open_ride(:deo, leading_deal, [tucks(:you, 35)], phase: :rival_loading)
  tab.set_storage_full(true)
  called = [tucks(:you, 35), :call(:rival)]
  tab.store(:local, "ride", ride_text(:deo, leading_deal, called, :rival_calling))
  expect headline(tab) == "Déo calls!" and tab.stored(:local, "memory/deo") is none

  // The rest of the ride goes by unheard.
  tab.set_storage_full(false)
  final = `{"rides":{"a1":["honest","honest"]}}`
  tab.store(:local, "memory/deo", final, is_heard: false)
  tab.store(:local, "ride", none)
  tab.click("Ride with Déo")
  expect tab.stored(:local, "memory/deo") == final
}

test "what the summit uncovered stays remembered as every tab leaves it, and is kept if there's room by then" {
  is_full = each(false, true)
  tab = open_ride(:deo, 7, quiet_ride(7), phase: :arriving)
  other = open_tab("/")
  if is_full { tab.set_storage_full(true) }
  wait(5s)
  tab.set_storage_full(false)
  tab.click("Change rival")
  other.reload()
  for either in [tab, other] {
    expect memories_shown(either)[0] == "Remembers 3 bluffs in 4 bundles, and is wary."
  }
}

test "two windows that chose differently while storage was full settle on one story once there's room"
    with Seeds = SameSeed { seed: calling_seed } {
  is_left_there = each(false, true)
  tab = open_ride(:deo, leading_deal, [tucks(:you, 35)], phase: :rival_loading)
  tab.set_storage_full(true)
  expect becomes_true(2s, () => headline(tab) == "Déo calls!")
  tab.set_storage_full(false)

  // The window that let it pass is the first to save.
  passed = [tucks(:you, 35), tucks(:rival, 30)]
  if is_left_there {
    tab.store(:local, "result/a1", `{"rival":"deo","is_won":false}`)
  }

  phase = if is_left_there { Phase.title } else { Phase.setting_off }
  tab.store(:local, "ride", ride_text(:deo, leading_deal, passed, phase))
  if not is_left_there {
    expect tab.count(css(".you .tucked")) == 1 and winnings(tab) == [0, 0]
    leave(tab)
  }

  expect memories_shown(tab)[0] == "" and tab.texts(css(".tally")) == ["You've won 0 of 1."]
}
