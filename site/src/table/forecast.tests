import test_tabs { BrowserTab, css }
import ../page_helpers {
  hand, heaps, load, loads_in, numbers, open_ride, ride_on, start_ride, tucks,
}
import ../rules/diary { Move }

with test_tabs

fn meaning(mine: Int, theirs: Int, limit: Int) -> Str {
  if mine + theirs <= limit { return "Lorry pulls" }
  if mine == theirs { "Both push" } else if mine > theirs { "You push" } else { "Déo pushes" }
}

fn expect_true_bands(tab: BrowserTab, limit: Int) {
  mine = numbers(tab, ".forecast p b")[0]
  meanings = tab.texts(css(".bands .meaning"))
  expect not meanings.is_empty()
  for place, range in tab.texts(css(".bands b")) {
    for theirs in loads_in(range) { expect meaning(mine, theirs, limit) == meanings[place] }
  }
}

test "each band says what would happen at each of its loads, under this slope's limit" {
  set_time_limit(120s)
  tab = start_ride()
  for limit in numbers(tab, ".limit") {
    for bunch in hand(tab) {
      tab.click("{bunch} kg bunch")
      expect_true_bands(tab, limit)
    }

    load(tab, hand(tab)[2])
    ride_on(tab)
  }
}

test "at the first village, only the rival's wrap narrows their load" {
  tab = start_ride()
  expect numbers(tab, ".mini:not(.seen)") == [5, 10, 15, 20, 25, 30, 35, 40, 45, 50]
  caption = tab.texts(css(".caption p"))[0]
  range = if caption.contains("tucked") {
    "5–40 kg"
  } else if caption.contains("heaped") {
    "15–50 kg"
  } else {
    "5–50 kg"
  }

  expect tab.texts(css(".bands b")) == [range]
}

test "the forecast's words leave out a load that's impossible" {
  villages: List<List<Move>> = [
    [tucks(:you, 15), heaps(:rival, 40), :climb(:pulled)],
    [heaps(:rival, 35), tucks(:you, 10), :climb(:pulled)],
    [tucks(:you, 25), heaps(:rival, 25), :climb(:they_push)],
    [tucks(:rival, 5)],
  ]
  tab = open_ride(:claudine, 7, villages.flat_map(moves => moves))

  // She has 60 kg in the open and a tucked bundle, which can't be her 25.
  expect tab.texts(css(".rival .tag")) == ["35", "25", "?"]
  expect numbers(tab, ".mini:not(.seen)") == [5, 10, 15, 20, 30, 45, 50]
  expect tab.texts(css(".bands b")) == ["65–80, 90 kg"]
}
