import test_tabs { BoundingBox, BrowserTab, css }
import ../page_helpers {
  SameSeed, hand, heaps, load, numbers, open_ride, start_ride, tucks, wait_for_turn,
}
import ../rules/diary { Move }
import ../seeds { Seeds }

with test_tabs

// At every width, each figure is inside its own box, and the page fits the window.
fn expect_figures_whole(tab: BrowserTab) {
  for width in [320, 900, 1500] {
    tab.resize(width, 800)
    for panel in [".forecast", ".hand", ".road"] {
      figures = tab.bounding_boxes(css("{panel} b"))
      boxes = tab.bounding_boxes(css("{panel} :has(> b)"))
      expect not figures.is_empty() and figures.size == boxes.size
      for place, figure in figures {
        box = boxes[place]
        expect box.x <= figure.x and figure.x + figure.width <= box.x + box.width
      }
    }

    expect not tab.overflows_horizontally(css("html"))
  }
}

// Plays that card of the hand at two villages, and returns the loads that are then revealed.
fn ride_to_weigh_in(card: Int) -> List<Int> {
  tab = start_ride(rival: "Claudine")
  tab.set_reduced_motion(true)
  for _ in 0..2 {
    tab.click("{hand(tab)[card]} kg bunch")
    expect_figures_whole(tab)
    load(tab, hand(tab)[card])
    wait_for_turn(tab)
    expect_figures_whole(tab)
  }

  numbers(tab, ".weigh-in b")
}

test "no figure is cut off when the rival is far lighter" with Seeds = SameSeed { seed: 2179 } {
  set_time_limit(120s)
  expect ride_to_weigh_in(3) == [95, 15]
}

test "no figure is cut off when you're far lighter" with Seeds = SameSeed { seed: 240 } {
  set_time_limit(120s)
  expect ride_to_weigh_in(0) == [15, 95]
}

// On a screen that's 800 high, every button is in view. Only the 16 px of padding at the page's
// foot may run past it, and by 12 px at most.
fn expect_buttons_in_view(tab: BrowserTab) {
  expect tab.bounding_box(css("main")).height <= 812.0
  for box in tab.bounding_boxes(css(".spread button")) {
    expect box.y >= 0.0 and box.y + box.height <= 800.0
  }
}

test "calling and loading fit an upright phone" {
  set_time_limit(120s)
  (seed, moves) = each<(Int, List<Move>)>(
    (31, [heaps(:rival, 20)]),
    (471, [heaps(:you, 35), tucks(:rival, 5), :climb(:pulled), heaps(:rival, 30)]),
    (471, [tucks(:you, 10), tucks(:rival, 5), :climb(:pulled), heaps(:rival, 30)]),
  )
  tab = open_ride(:claudine, seed, moves)
  tab.set_reduced_motion(true)
  tab.resize(390, 800)
  expect_buttons_in_view(tab)
  tab.click("Call the bluff")
  for key in ["1", "2", "3", "4"] {
    expect_buttons_in_view(tab)
    tab.press(key)
  }

  expect_buttons_in_view(tab)
}

fn is_inside(box: BoundingBox, frame: BoundingBox) -> Bool {
  frame.x < box.x
    and box.x + box.width < frame.x + frame.width
    and frame.y < box.y
    and box.y + box.height < frame.y + frame.height
}

fn is_just_above(box: BoundingBox, below: BoundingBox) -> Bool {
  below.x <= box.x
    and box.x + box.width <= below.x + below.width
    and 0.0 <= below.y - (box.y + box.height) < 20.0
}

test "the call is above the cards on a laptop, and on the picture on a phone" {
  set_time_limit(120s)
  tab = open_ride(:claudine, 471, [
    heaps(:you, 35), tucks(:rival, 5), :climb(:pulled), heaps(:rival, 30),
  ])
  tab.set_reduced_motion(true)
  tab.resize(390, 800)
  expect is_inside(tab.bounding_box("Call the bluff"), tab.bounding_box(css(".drawing")))

  tab.resize(1280, 800)
  cards = tab.bounding_box(css(".hand"))
  expect is_just_above(tab.bounding_box("Call the bluff"), cards)
  boxes = tab.bounding_boxes(css(".play button"))
  expect boxes.size == 1 + 4 + 2 and boxes.all(box => box.y >= 0.0 and box.y + box.height <= 800.0)

  // The cards don't move under the pointer as the button goes.
  tab.click("Call the bluff")
  expect not tab.is_visible("Call the bluff") and tab.bounding_box(css(".hand")).y == cards.y
}

// Scrolls the one "Call the bluff" to the top, where the cards and wraps have to show with it.
fn expect_call_in_view(tab: BrowserTab, width: Int, height: Int) {
  tab.resize(width, height)
  tab.hover(css(".caption"))
  tab.scroll_by(css(".caption"), 0.0, tab.bounding_box("Call the bluff").y - 2.0)
  boxes = tab.bounding_boxes(css(".spread button"))
  expect boxes.size == 1 + 4 + 2 and not tab.overflows_horizontally(css("html"))
  for box in boxes {
    expect box.y >= 0.0 and box.y + box.height <= F64(height)
    expect box.x >= 0.0 and box.x + box.width <= F64(width)
  }
}

test "the call, the cards and the wraps fit a phone that's held sideways" {
  set_time_limit(120s)
  tab = open_ride(:claudine, 31, [heaps(:rival, 20)])
  tab.set_reduced_motion(true)
  for (width, height) in [(844, 390), (667, 375)] { expect_call_in_view(tab, width, height) }
  tab.click("Call the bluff")
  expect numbers(tab, ".rival .tag") == [20]
}

test "they fit any phone's screen on its side, however long the forecast is" {
  set_time_limit(300s)
  (width, height) =
    each((568, 320), (640, 300), (740, 360), (896, 414), (915, 340), (956, 440), (800, 600))
  tab = open_ride(:claudine, 471, [
    tucks(:you, 10), tucks(:rival, 5), :climb(:pulled), heaps(:rival, 30),
  ])
  tab.set_reduced_motion(true)
  for key in ["1", "2", "3", "4"] {
    tab.press(key)
    expect_call_in_view(tab, width, height)
  }
}

test "just one call shows, in its own place, on both sides of each size where the layout changes" {
  set_time_limit(120s)
  tab = open_ride(:claudine, 31, [heaps(:rival, 20)])
  tab.set_reduced_motion(true)
  for (width, height, is_on_picture) in [
    (600, 600, true), (601, 600, false),
    (800, 641, true), (800, 640, false),
    (896, 800, true), (897, 800, false),
  ] {
    tab.resize(width, height)
    expect tab.count("Call the bluff") == 1
    (call, cards) = (tab.bounding_box("Call the bluff"), tab.bounding_box(css(".hand")))
    expect is_inside(call, tab.bounding_box(css(".drawing"))) == is_on_picture
    expect is_just_above(call, cards) == not is_on_picture

    forecast = tab.bounding_box(css(".forecast"))
    is_beside = (width, height) == (800, 640)
    expect (forecast.x >= cards.x + cards.width) == is_beside
    expect (forecast.y >= cards.y + cards.height) == not is_beside
  }
}
