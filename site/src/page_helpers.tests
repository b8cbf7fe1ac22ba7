// Steps that the page tests share. The rules' tests have theirs in rules/helpers.tests.
import json { Json }
import test_tabs { BrowserTab, becomes_true, css, open_tab, wait }
import ./phase { Phase }
import ./rules/cards { Bunch, Bundle, Wrap }
import ./rules/diary { Move }
import ./rules/game { Side, deal }
import ./rules/rival { Rival }
import ./seeds { Seeds }

pub data SameSeed { seed: Int }

pub SameSeed is Seeds {
  fn draw(self) -> Int { @seed }
}

// By this deal you load first at Kamenge, and hold 5, 10, 35 and 45 kg.
pub const leading_deal = 42

// A seed by which that rival calls a first tuck at Kamenge just if they're in one of those moods.
pub fn seed_by_which(rival: Rival, calls_when_calm: Bool, calls_when_wary: Bool) -> Int {
  var game = deal(leading_deal)
  if not game.load(:you, Bundle.honest(10)) { panic("you hold the 10") }
  List
      .filled_by(100, seed => (game.rival_calls(rival, seed), game.rival_calls(rival, seed, true)))
      .find((calls_when_calm, calls_when_wary))
    else panic("no seed does that")
}

// Déo is the slowest to call there and Claudine the quickest, so these hold for every rival.
pub const calling_seed = seed_by_which(:deo, true, true)
pub const passing_seed = seed_by_which(:claudine, false, false)

pub fn start_ride(rival: Str = "Déo") -> BrowserTab {
  tab = open_tab("/")
  tab.click("Ride with {rival}")
  tab
}

data Kept { id: Text, rival: Rival, phase: Phase, seed: Int, has_wagers: Bool, moves: List<Move> }
Kept is Json

// The text that the browser would keep of that ride.
pub fn ride_text(rival: Rival, seed: Int, moves: [Move], phase: Phase) -> Text {
  json.encode(Kept { id: "a1", rival, phase, seed, has_wagers: true, moves })
}

// Opens the page into the ride that those moves make of that deal.
pub fn open_ride(
  rival: Rival,
  seed: Int,
  moves: [Move],
  phase: Phase = :choosing,
  browser: Str = "tab",
) -> BrowserTab {
  tab = open_tab("/", browser: browser)
  tab.store(:local, "ride", ride_text(rival, seed, moves, phase))
  tab.reload()
  tab
}

pub fn tucks(side: Side, bunch: Bunch) -> Move { :load(side, Bundle { bunch, wrap: :tucked }) }
pub fn heaps(side: Side, bunch: Bunch) -> Move { :load(side, Bundle { bunch, wrap: :heaped }) }

// The number at the start of each element that matches.
pub fn numbers(tab: BrowserTab, selector: Str) -> List<Int> {
  tab.texts(css(selector)).map(text => text.cut(' ').0.to_int() else panic("no number in {text}"))
}

// Each load that words such as "65–80, 90 kg" stand for.
pub fn loads_in(words: Str) -> List<Int> {
  var loads = List<Int>()
  for run in words.replace(" kg", "").split_text(", ") {
    ends = run.split_text("–").list().map(end => end.to_int() else panic("no weight in {words}"))
    for kilos in ends[0]..=ends[ends.size - 1] by 5 { loads.push(kilos) }
  }

  loads
}

pub fn hand(tab: BrowserTab) -> List<Int> { numbers(tab, ".hand b") }

pub fn headline(tab: BrowserTab) -> Text { tab.texts(css("h2"))[0] }

pub fn caption(tab: BrowserTab) -> Text { tab.texts(css(".caption p"))[0] }

// The running count: yours, and then the rival's.
pub fn winnings(tab: BrowserTab) -> List<Int> { numbers(tab, ".winnings p b").reversed() }

// Picks that card and wraps it, honestly unless it's given a wrap.
pub fn load(tab: BrowserTab, bunch: Int, wrap: Wrap? = none) {
  tab.click("{bunch} kg bunch")
  is_heaped = if wrap is some(chosen) { chosen == :heaped } else { bunch > 25 }
  tab.click(if is_heaped { "Heap it high" } else { "Tuck it low" })
}

// The wrap that makes a bluff of that bunch, or else the only one that can hide it.
pub fn bluffing_wrap(bunch: Int) -> Wrap {
  if bunch < 15 or 30 <= bunch <= 40 { :tucked } else { :heaped }
}

// Waits until both riders have loaded, which takes longer if the rival calls.
pub fn wait_for_both(tab: BrowserTab) {
  wait(1s)
  if headline(tab).ends_with("calls!") { wait(3s) }
}

// Waits until the page needs the player again.
pub fn wait_for_turn(tab: BrowserTab) {
  expect becomes_true(10s, () => tab.count(css(".play button:enabled, .verdict button")) > 0)
}

// Waits until the lorry has pulled both riders, or one of them has let go.
pub fn wait_for_verdict(tab: BrowserTab) {
  expect becomes_true(
    10s,
    () => tab.is_visible("Ride on") or tab.is_visible("The lorry pulls you both"),
  )
}

pub fn ride_on(tab: BrowserTab) {
  wait_for_turn(tab)
  if tab.is_visible("Ride on") {
    tab.click("Ride on")
    wait_for_turn(tab)
  }
}

// Plays the second heaviest card at that many villages.
pub fn ride_past(tab: BrowserTab, villages: Int) {
  for _ in 0..villages {
    load(tab, hand(tab)[2])
    ride_on(tab)
  }
}

pub fn ride_to_summit(tab: BrowserTab) { ride_past(tab, 7) }

// Stops once the last slope is decided, when the summit is about to open by itself.
pub fn ride_to_last_verdict(tab: BrowserTab) {
  ride_past(tab, 6)
  load(tab, hand(tab)[2])
  wait_for_verdict(tab)
  if tab.is_visible("Ride on") { tab.click("Ride on") }
}

// How many results the browser has kept, apart from those in an earlier record.
pub fn results_kept(tab: BrowserTab) -> Int {
  tab.stored_keys(:local).count(key => key.starts_with("result/"))
}

pub fn leave(tab: BrowserTab) {
  tab.click("Change rival")
  tab.click("Leave")
}
