// Calling a bluff on the page. Each seed deals the limits and the cards that its test needs.
import test_tabs { BrowserTab, becomes_true, css, open_tab, wait }
import ./page_helpers {
  SameSeed, calling_seed, caption, hand, headline, heaps, leading_deal, load, numbers, open_ride,
  passing_seed, ride_on, tucks, wait_for_turn, winnings,
}
import ./rules/cards { Bunch }
import ./seeds { Seeds }

with test_tabs

fn badge(tab: BrowserTab) -> Text { tab.texts(css(".theirs dd"))[0] }

test "your call lifts a bluff's leaves, and the slope goes by the true loads" {
  (seed, limit, verdict) =
    each((31, 70, "The lorry pulls you both"), (11, 65, "The engine groans!"))
  tab = open_ride(:claudine, seed, [heaps(:rival, 20)])
  expect numbers(tab, ".limit")[0] == limit and badge(tab) == "15–50 kg"
  expect winnings(tab) == [0, 0]
  tab.click("Call the bluff")
  expect winnings(tab) == [5, 0]
  expect tab.texts(css(".rival .tag")) == ["20"] and badge(tab) == "20 kg"
  expect tab.count(css(".rival .bare")) == 1 and tab.count(css(".rival .heaped")) == 0
  expect numbers(tab, ".mini.seen") == [20] and not tab.is_visible("Call the bluff")

  saved = tab.stored(:local, "ride")
  tab.press("c")
  wait(1m)
  words = "You called, and Claudine's 20 kg was a bluff. You win 5 kg."
  expect caption(tab).starts_with(words) and tab.stored(:local, "ride") == saved

  load(tab, 50)
  expect caption(tab).starts_with(words) and tab.is_visible("0 bunches under leaves")
  expect becomes_true(5s, () => headline(tab) != "Hold tight…")
  expect headline(tab) == verdict
  expect not caption(tab).contains("passed")
  ride_on(tab)
  expect winnings(tab) == [5, 0]
  expect numbers(tab, ".you .tag") == if limit == 70 { [50] } else { [] }
}

test "a call lifts that bundle alone, and the forecast allows for it" {
  tab = open_ride(:gerard, 471, [
    heaps(:you, 35), tucks(:rival, 5), :climb(:pulled), heaps(:rival, 30),
  ])
  expect numbers(tab, ".limit")[..2] == [70, 80] and tab.texts(css(".bands b")) == ["20–85 kg"]
  tab.press("c")
  expect caption(tab).starts_with("You called, and Gérard's 30 kg was honest. Gérard wins 5 kg.")
  expect tab.texts(css(".rival .tag")) == ["?", "30"] and winnings(tab) == [0, 5]
  expect tab.texts(css(".bands b")) == ["35–55, 65 kg"]

  tab.click("10 kg bunch")
  expect tab.texts(css(".bands b")) == ["35 kg", "40 kg", "45 kg", "50–55, 65 kg"]
  expect tab.texts(css(".meaning")) == ["Lorry pulls", "You push", "Both push", "Gérard pushes"]
  load(tab, 10)
  expect becomes_true(5s, () => headline(tab) == "The lorry pulls you both")
  expect badge(tab) == "35 kg" and tab.texts(css(".rival .tag")) == ["?", "30"]
}

test "there's no call when you load first, or once you've loaded" {
  first = open_ride(:deo, leading_deal, [], browser: "leading")
  second = open_ride(:deo, 31, [heaps(:rival, 20)])
  load(second, 5)
  for tab in [first, second] {
    before = (tab.screen(), tab.stored(:local, "ride"))
    tab.press("c")
    expect not tab.is_visible("Call the bluff")
    expect (tab.screen(), tab.stored(:local, "ride")) == before
  }
}

test "C doesn't call behind a dialog, or as part of another shortcut" {
  tab = open_ride(:deo, 31, [heaps(:rival, 20)])
  tab.press("ctrl+c")
  for dialog in ["How to play", "Change rival"] {
    tab.click(dialog)
    tab.press("c")
    tab.press("escape")
  }

  expect tab.is_visible("Call the bluff")
}

test "the keys still load a bunch once the button has gone" {
  tab = open_ride(:deo, 31, [heaps(:rival, 20)])
  tab.click("Call the bluff")
  for key in ["1", "t"] { tab.press(key) }
  expect numbers(tab, ".you .tag") == [5]
}

test "a call outlasts a reload, and makes leaving a loss" {
  tab = open_ride(:deo, 31, [heaps(:rival, 40)])
  tab.click("Call the bluff")
  before = tab.screen()
  tab.reload()
  expect tab.screen() == before
    and caption(tab).contains("Déo wins 5 kg.")
    and winnings(tab) == [0, 5]
  expect tab.texts(css(".rival .tag")) == ["40"] and not tab.is_visible("Call the bluff")
  tab.click("Change rival")
  expect tab.is_visible("It will count as a loss.")
  tab.click("Leave")
  expect tab.texts(css(".tally")) == ["You've won 0 of 1."]
}

test "another tab shows the call, and can't leave for free on an earlier answer" {
  first = open_ride(:deo, 31, [heaps(:rival, 40)])
  second = open_tab("/")
  second.click("Change rival")
  expect second.is_visible("It won't count as a win or a loss.")
  first.click("Call the bluff")
  second.click("Leave")
  expect second.screen() == first.screen() and numbers(second, ".rival .tag") == [40]
}

test "a tab that has missed a move can't undo a call, or call a bundle that has passed" {
  is_called = each(false, true)
  tab = open_ride(:deo, 31, [heaps(:rival, 40)])
  other = open_ride(:deo, 31, [heaps(:rival, 40)], browser: "elsewhere")
  if is_called { other.click("Call the bluff") } else { load(other, 5) }
  saved = other.stored(:local, "ride")
  tab.store(:local, "ride", saved, is_heard: false)
  if is_called { load(tab, 5) } else { tab.click("Call the bluff") }
  expect tab.stored(:local, "ride") == saved and tab.screen() == other.screen()
}

test "the rival's call bares your bunch, and is told until the slope is decided"
    with Seeds = SameSeed { seed: calling_seed } {
  (bunch, words) = each(
    (35, "Claudine called, and your 35 kg was a bluff. Claudine wins 5 kg."),
    (10, "Claudine called, and your 10 kg was honest. You win 5 kg."),
  )
  tab = open_ride(:claudine, leading_deal, [])
  load(tab, bunch, :tucked)
  expect tab.count(css(".you .tucked")) == 1
  wait(750ms)
  expect headline(tab) == "Claudine calls!" and caption(tab) == words
  expect winnings(tab) == if bunch == 35 { [0, 5] } else { [5, 0] }
  expect tab.count(css(".you .bare")) == 1 and tab.count(css(".you .tucked, .rival .tag")) == 0
  always(() => caption(tab).starts_with(words), () => wait(5s))
  expect tab.texts(css(".rival .tag")) == ["?"] and numbers(tab, ".you .tag") == [bunch]
}

test "the same chance lets a bluff and an honest bundle pass alike"
    with Seeds = SameSeed { seed: passing_seed } {
  tab = open_ride(:claudine, leading_deal, [])
  load(tab, each(35, 10), :tucked)
  wait(750ms)
  expect tab.texts(css(".rival .tag")) == ["?"] and tab.count(css(".you .tucked")) == 1
  expect not caption(tab).contains("called") and winnings(tab) == [0, 0]
}

// She decides once by a chance of her own, and any later draw would go the other way.
fn expect_decision_stands(is_calling: Bool) {
  tab = open_ride(:claudine, leading_deal, [])
  load(tab, 35, :tucked)
  Seeds.draw.answer_next(if is_calling { calling_seed } else { passing_seed })
  wait(750ms)
  before = tab.screen()
  for chance in 0..10 {
    Seeds.draw.answer_next(chance)
    tab.reload()
    expect tab.screen() == before
  }

  other = open_tab("/")
  wait(1m)
  expect (other.stored(:local, "ride") else "").contains(`{"call":"rival"}`) == is_calling
  expect other.count(css(".road [data-outcome]")) == 1
}

test "no reload or second tab has the rival call a bundle that passed"
    with Seeds = SameSeed { seed: calling_seed } {
  set_time_limit(120s)
  expect_decision_stands(false)
}

test "no reload or second tab takes back the rival's call"
    with Seeds = SameSeed { seed: passing_seed } {
  set_time_limit(120s)
  expect_decision_stands(true)
}

test "the rival doesn't call behind the rules" with Seeds = SameSeed { seed: calling_seed } {
  tab = open_ride(:claudine, leading_deal, [])
  load(tab, 35, :tucked)
  tab.click("How to play")
  wait(1m)
  expect tab.count(css(".you .bare")) == 0
  tab.click("Got it")
  wait(1s)
  expect headline(tab) == "Claudine calls!"
}

// All that's shown at Kamenge, where you let the rival's tuck pass and load 20 kg.
fn screens_after_passing(bunch: Bunch) -> List<Text> {
  tab = open_ride(:deo, 3242, [tucks(:rival, bunch)], browser: "{bunch}")
  var screens: List<Text> = [tab.screen()]
  load(tab, 20)
  for _ in 0..5 {
    expect winnings(tab) == [0, 0]
    screens.push(tab.screen())
    wait(1s)
  }

  expect headline(tab) == "Loading at Muberure"
  screens + [tab.screen()]
}

test "a bluff that passes looks just like an honest bundle" {
  expect screens_after_passing(10) == screens_after_passing(35)
}

test "a falter brings a passed bluff to light, and one that was loaded second wins nothing" {
  moves = [tucks(:rival, 35), tucks(:you, 20), :climb(:pulled), heaps(:you, 45), heaps(:rival, 15)]
  tab = open_ride(:deo, 3242, moves, phase: :climbing)
  expect numbers(tab, ".limit")[..2] == [70, 80] and winnings(tab) == [0, 0]
  wait_for_turn(tab)
  expect caption(tab)
    == "Your 65 kg and Déo's 50 kg make 115 kg, and the limit is 80 kg. "
      + "You sell a 45 kg bunch for just 450 francs. "
      + "Déo's 35 kg was a bluff that passed, and wins 5 kg."
  expect winnings(tab) == [0, 5]
}

test "a call puts down the card that was picked, so no key can load it" {
  tab = open_ride(:claudine, 31, [heaps(:rival, 20)])
  expect hand(tab) == [5, 30, 35, 50]
  tab.click("50 kg bunch")
  for key in ["c", "h"] { tab.press(key) }
  expect tab.count(css(".hand [aria-pressed=true]")) == 0 and numbers(tab, ".yours dd") == [0]
  expect tab.is_disabled("Tuck it low") and tab.is_disabled("Heap it high")
  expect tab.texts(css(".bands b")) == ["20 kg"]
  expect tab.texts(css(".meaning")) == ["Pick a bunch to see who would push"]
}

test "the village that README.md works through goes as it says" {
  tab = open_ride(:claudine, 31, [heaps(:rival, 20)])
  expect numbers(tab, ".limit")[0] == 70 and hand(tab) == [5, 30, 35, 50]
  expect tab.texts(css(".bands b")) == ["15–50 kg"]
  tab.press("4")
  expect tab.texts(css(".bands b")) == ["15–20 kg", "25–45 kg", "50 kg"]
  expect tab.texts(css(".meaning")) == ["Lorry pulls", "You push", "Both push"]
  for key in ["c", "4", "h"] { tab.press(key) }
  expect winnings(tab) == [5, 0]
  expect becomes_true(5s, () => headline(tab) == "The lorry pulls you both")
  ride_on(tab)
  expect headline(tab) == "Loading at Muberure" and caption(tab).contains("You load first")
}
