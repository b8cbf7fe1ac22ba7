import test_tabs { css }
import ../page_helpers { hand, leading_deal, open_ride }

with test_tabs

test "each wrap says what it hides, and then what it would make of the picked bunch" {
  tab = open_ride(:deo, leading_deal, [])
  expect hand(tab) == [5, 10, 35, 45]
  expect tab.texts(css(".wraps small")) == ["Hides 5 to 40 kg", "Hides 15 to 50 kg"]
  for (bunch, tuck, heap) in [
    (10, "Honest: looks light", "Too small to heap"),
    (35, "Bluff: looks light", "Honest: looks heavy"),
    (45, "Too big to tuck", "Honest: looks heavy"),
  ] {
    tab.click("{bunch} kg bunch")
    expect tab.texts(css(".wraps small")) == [tuck, heap]
  }
}
