import test_tabs { css, open_tab }
import ./page_helpers { hand, leave, numbers, ride_on, start_ride }

with test_tabs

test "a whole ride can be played by keys, and a key pressed out of turn does nothing" {
  set_time_limit(120s)
  tab = start_ride()
  for _ in 0..7 {
    before = numbers(tab, ".you .tag")
    bunch = hand(tab)[3]
    tab.press("h")
    tab.press("4")
    tab.press("t")
    expect numbers(tab, ".you .tag") == if bunch > 40 { before } else { before + [bunch] }
    for key in ["h", "h", "1", "t", "h"] { tab.press(key) }
    expect numbers(tab, ".you .tag") == before + [bunch]
    ride_on(tab)
  }

  tab.press("4")
  expect tab.is_visible("Ride again")
}

test "each number picks its own card" {
  tab = start_ride()
  for place, key in ["1", "2", "3", "4"] {
    tab.press(key)
    expect numbers(tab, ".hand [aria-pressed=true] b") == [hand(tab)[place]]
  }
}

test "keys do nothing on the title screen, or behind the rules" {
  tab = open_tab("/")
  for key in ["1", "t", "h"] { tab.press(key) }
  tab.click("Ride with Déo")
  tab.click("How to play")
  for key in ["1", "t", "h"] { tab.press(key) }
  tab.press("escape")
  expect numbers(tab, ".yours dd") == [0] and tab.count(css(".hand [aria-pressed=true]")) == 0
}

test "a key doesn't bring back a ride that was left with a card picked" {
  tab = start_ride()
  tab.press("2")
  leave(tab)
  for key in ["t", "h"] { tab.press(key) }
  expect tab.is_visible("Ride with Déo")
}

test "keys don't load a card behind the question about leaving" {
  tab = start_ride()
  tab.press("2")
  tab.click("Change rival")
  for key in ["t", "h"] { tab.press(key) }
  tab.click("Keep riding")
  expect numbers(tab, ".yours dd") == [0]
}
