import random { Rng }
import test_tabs { BrowserTab, becomes_true, css, open_tab, wait }
import ./page_helpers {
  SameSeed, bluffing_wrap, hand, headline, leave, load, numbers, results_kept, ride_on, ride_past,
  start_ride,
}
import ./rules/cards { Bundle }
import ./rules/helpers { remembering }
import ./seeds { Seeds }
import ./story { recollection }

// You've had to sell your 50, and Claudine has loaded first at the third village. This was saved
// before the game had calls.
const sample = """
  \{"id":"a1","rival":"claudine","phase":"choosing","seed":165,"moves":[
    \{"load":["rival",\{"bunch":5,"wrap":"tucked"}]},
    \{"load":["you",\{"bunch":50,"wrap":"heaped"}]},
    \{"climb":"pulled"},
    \{"load":["you",\{"bunch":45,"wrap":"heaped"}]},
    \{"load":["rival",\{"bunch":10,"wrap":"tucked"}]},
    \{"climb":"i_push"},
    \{"load":["rival",\{"bunch":20,"wrap":"heaped"}]}]}
  """

// The same ride, as it's saved now.
const sample_with_wagers = sample.replace(`"moves"`, `"has_wagers":true,"moves"`)

// Adds those moves after the one that ends with that text.
fn inserted(saved: Str, place: Str, moves: Str) -> Text {
  expect saved.contains(place)
  saved.replace(place, "{place},{moves}")
}

const her_last_load = `{"bunch":20,"wrap":"heaped"}]}`
const your_first_load = `{"bunch":50,"wrap":"heaped"}]}`
const your_call = `{"call":"you"}`

const old_record = `{"by_rival":{"claudine":{"won":2,"ridden":5}}}`

fn open_with(saved: Str) -> BrowserTab {
  tab = open_tab("/")
  tab.store(:local, "record", old_record)
  tab.store(:local, "ride", saved)
  tab.reload()
  tab
}

// Only the seed is saved, so a change to the deal would spoil the rides that people are on.
test "a saved ride is dealt as it was when it was saved" {
  game = (decode(sample) else panic("the sample can't be read")).diary.game
  expect game.road.map(slope => slope.limit) == [65, 80, 155, 180, 255, 305, 335]
  expect game.you.unplayed == [20, 10, 35, 5, 40, 25, 30, 15]
  expect game.rival.unplayed == [50, 30, 45, 25, 40, 15, 35]
}

test "a saved ride opens with the rival's bunch still under its leaves" with test_tabs {
  tab = open_with(sample)
  expect headline(tab) == "Loading at Nyambuye" and hand(tab) == [5, 10, 20, 35]
  expect tab.texts(css(".rival .tag")) == ["5", "10", "?"] and numbers(tab, ".you .tag") == [45]
}

test "a ride from before there were calls has none, and the next ride has them"
    with test_tabs, Seeds = SameSeed { seed: 31 } {
  set_time_limit(120s)
  moves = `{"load":["you",{"bunch":35,"wrap":"tucked"}]},{"climb":"pulled"}`
  tab = open_with(inserted(sample, her_last_load, moves))
  expect headline(tab) == "Loading at Rushubi" and numbers(tab, ".you .tag") == [45, 35]
  always(
    () => not tab.has_text(css("main"), "call") and not tab.has_text(css("main"), "wager"),
    () => {
      for _ in 0..4 {
        tab.reload()
        expect not tab.is_visible("Call the bluff")
        tab.press("c")
        bunch = hand(tab).first_where(card => 15 <= card <= 40) else panic("nothing to bluff with")
        load(tab, bunch, bluffing_wrap(bunch))
        ride_on(tab)
      }
    },
  )

  game = (decode(tab.stored(:local, key) else "") else panic("no ride was saved")).diary.game
  expect game.wagers.is_empty()
  expect tab.texts(css(".ribbon"))
    == ["Espérance, {game.you.kilos()} kg", "Claudine, {game.rival.kilos()} kg"]
  tab.click("Ride again")
  tab.reload()
  expect tab.is_visible("Call the bluff") and tab.is_visible("Won in wagers")
}

test "a ride from before there were calls is counted, and adds nothing to a memory" with test_tabs {
  set_time_limit(120s)
  tab = open_tab("/")
  tab.store(:local, "record", old_record.replace("claudine", "gerard"))
  expect tab.texts(css("#about-gerard span")) == ["You've won 2 of 5."]
  tab.store(:local, "ride", sample.replace("claudine", "gerard"))
  ride_past(tab, 5)
  won = if headline(tab) == "The market is yours!" { 3 } else { 2 }
  tab.click("Change rival")
  expect tab.texts(css("#about-gerard span")) == ["You've won {won} of 6."]
}

test "a ride that can't be read or breaks the rules is dropped uncounted" with test_tabs {
  set_time_limit(120s)
  tab = open_with(
    each(
      "bananas",
      sample.replace(`"bunch":45`, `"bunch":50`),
      sample.replace("i_push", "pulled"),
      sample.replace(`"bunch":50,"wrap":"heaped"`, `"bunch":50,"wrap":"tucked"`),
      sample.replace("choosing", "climbing"),
      sample.replace("claudine", "nobody"),
    )
  )
  expect tab.texts(css(".tally")) == ["You've won 2 of 5."]
  tab.click("Ride with Déo")
  ride_past(tab, 1)
  tab.reload()
  expect headline(tab) == "Loading at Muberure" and tab.stored(:local, "record") == old_record
  expect results_kept(tab) == 0
}

test "a saved call is kept, and a ride with an illegal one is dropped uncounted" with test_tabs {
  set_time_limit(120s)
  called = inserted(sample_with_wagers, her_last_load, your_call)
  tab = open_with(called)
  expect tab.texts(css(".rival .tag")) == ["5", "10", "20"]
  for illegal in [
    inserted(called, her_last_load, your_call),
    inserted(sample_with_wagers, your_first_load, your_call),
    inserted(sample_with_wagers, her_last_load, `{"call":"rival"}`),
    inserted(sample, her_last_load, your_call),
  ] {
    tab.store(:local, "ride", illegal)
    tab.reload()
    expect tab.texts(css(".tally")) == ["You've won 2 of 5."]
    expect tab.stored(:local, "record") == old_record and results_kept(tab) == 0
  }
}

fn phases_allowed(diary: Diary) -> List<Phase> {
  Phase.all.filter(
    phase => decode(encode(Ride { id: "a1", rival: :deo, phase, diary })) is not none
  )
}

test "a call is followed only by the caller's own load" {
  moves = (decode(sample) else panic("the sample can't be read")).diary.moves
  yours = replay(165, true, moves[..1] + [:call(:you)]) else panic("you load second")
  hers = replay(165, true, moves[..4] + [:call(:rival)]) else panic("she loads second")
  expect phases_allowed(yours) == [:title, :choosing]
  expect phases_allowed(hers) == [:title, :rival_calling]
}

test "a moment is refused unless the moves before it could lead there" {
  moves = (decode(sample) else panic("the sample can't be read")).diary.moves
  expected: List<List<Phase>> = [
    [:title],
    [:title, :choosing],
    [:title, :setting_off, :climbing],
    [:title, :choosing, :arriving],
    [:title, :rival_loading],
    [:title, :setting_off, :climbing],
    [:title, :groaning, :pushing, :arriving],
    [:title, :choosing],
  ]
  for made, phases in expected {
    diary = replay(165, false, moves[..made]) else panic("the sample's moves are legal")
    expect phases_allowed(diary) == phases
  }
}

test "a ride goes on to its summit once storage is full" with test_tabs {
  set_time_limit(120s)
  tab = start_ride()
  ride_past(tab, 2)
  tab.set_storage_full(true)
  for village in ["Nyambuye", "Rushubi", "Mubimbi", "Mageyo", "Kinama"] {
    expect headline(tab) == "Loading at {village}"
    ride_past(tab, 1)
  }

  expect tab.is_visible("Ride again") and tab.count(css(".slopes tbody tr")) == 7
}

test "a move that couldn't be saved isn't taken back by a reload" with test_tabs {
  tab = start_ride()
  tab.set_storage_full(true)
  load(tab, hand(tab)[0])
  tab.reload()
  expect tab.is_visible("Ride with Déo") and tab.count(css(".tally")) == 0
}

test "a ride is kept again once there's room" with test_tabs {
  tab = start_ride()
  tab.set_storage_full(true)
  ride_past(tab, 1)
  tab.set_storage_full(false)
  ride_past(tab, 1)
  tab.reload()
  expect headline(tab) == "Loading at Nyambuye"
}

fn expect_kept_beside(found: Text?, is_under_way: Bool, is_heard: Bool) {
  tab = open_tab("/", browser: "{found else ""} {is_heard}")
  tab.click("Ride with Déo")
  tab.set_storage_full(true)
  load(tab, hand(tab)[0])
  tab.store(:local, "result/counted", `{"rival":"deo","is_won":false}`)
  tab.store(:local, key, found, is_heard: is_heard)

  // A move that's refused too leaves the other text alone.
  wait(750ms)
  expect tab.stored(:local, key) == found
  tab.set_storage_full(false)
  before = tab.screen()
  expect becomes_true(5s, () => tab.screen() != before)
  expect tab.texts(css(".theirs dt")) == ["Déo"]
  if is_under_way {
    expect tab.stored(:local, key) == found
  } else {
    shown = tab.screen()
    tab.reload()
    expect tab.screen() == shown
  }

  tab.close()
}

test "whatever is saved meanwhile, an interrupted ride is kept at its next move unless that's a ride under way"
    with test_tabs, Seeds = SameSeed { seed: 7 } {
  set_time_limit(300s)
  is_heard = each(true, false)
  for unreadable in [none, some(Text("bananas")), some(sample.replace("i_push", "pulled"))] {
    expect_kept_beside(unreadable, false, is_heard)
  }

  expect_kept_beside(sample.replace("a1", "counted"), false, is_heard)

  // Another ride is tried at each kind of moment.
  var diary = Diary(42), untried: List<Phase> = copy Phase.all
  while not untried.is_empty() {
    if diary.game.turn is :load(side) {
      if not diary.call(side) {
        expect diary.load(side, Bundle.honest(diary.game.rider(side).hand()[3]))
      }
    } else {
      _ = diary.climb()
    }

    for phase in phases_allowed(diary).filter(it => untried.has(it)) {
      text = encode(Ride { id: "a1", rival: :gerard, phase, diary })
      expect_kept_beside(text, phase is not :title | :summit, is_heard)
      untried.retain(it => it != phase)
    }
  }
}

// Does something that a player could do in that tab. Leaving is rare, so that rides get far.
fn act_at_random(tab: BrowserTab, edit rng: Rng) {
  if rng.chance(0.1) { return tab.reload() }
  if tab.count(css("dialog")) == 0 and rng.chance(0.1) {
    return tab.click(if tab.is_visible("Change rival") { "Change rival" } else { "How to play" })
  }

  if tab.is_visible("Leave") and rng.chance(0.2) { return tab.click("Leave") }
  for button in ["Keep riding", "Got it", "Ride on", "Ride again", "Ride with Déo"] {
    if tab.is_visible(button) { return tab.click(button) }
  }

  if rng.chance(0.3) { return tab.press("c") }
  for press in ["{1 + rng.below(4)}", "t", "h"] { tab.press(press) }
}

test "whatever two tabs do, no move is taken back, and each ride and bundle is counted once"
    with test_tabs {
  set_time_limit(180s)
  var rng = random.new(each(0..2)), rides = Map<Text, Ride>(), summits = Set<Text>()
  tabs = [start_ride(), open_tab("/")]
  for _ in 0..80 {
    act_at_random(tabs[rng.below(2)], edit rng)
    ride = decode(tabs[0].stored(:local, key) else "") else panic("the saved ride can't be read")
    if rides.get(ride.id) is some(earlier) {
      expect ride.diary.seed == earlier.diary.seed
      expect ride.diary.moves[..earlier.diary.moves.size] == earlier.diary.moves
      expect earlier.phase.is_under_way() or not ride.phase.is_under_way()
    }

    rides[ride.id] = ride
    wait(Duration.from_ms(rng.below(3000)))
    if decode(tabs[0].stored(:local, key) else "") is some(later) and later.phase == :summit {
      summits.add(later.id)
    }
  }

  // The dialogs go, and the last ride is left.
  tabs[1].close()
  tab = tabs[0]
  tab.reload()
  if tab.is_visible("Change rival") { leave(tab) }
  last = decode(tab.stored(:local, key) else "") else panic("the saved ride can't be read")
  rides[last.id] = last
  begun =
    rides.values().count(ride => ride.diary.moves.any(move => move is :load(:you, _) | :call(:you)))
  expect tab.texts(css(".tally"))[0].ends_with(" of {begun}.")

  shown = rides.values().flat_map(ride => ride.diary.game.seen_by_rival(summits.has(ride.id)))
  bluffs = shown.count(sighting => sighting == :bluff)
  expect not shown.is_empty()
  expect tab.texts(css(".memory")) == [recollection(remembering(bluffs, shown.size)) else ""]
}

test "a saved ride opens whatever its seed" with test_tabs {
  seed = each(-1, Int.max_value(), Int.min_value())
  tab = open_with(encode(Ride { id: "a1", rival: :deo, phase: :choosing, diary: Diary(seed) }))

  // With no moves made, you can be choosing only if you load first. Otherwise the ride is dropped.
  expect tab.is_visible("Ride with Déo") == (Diary(seed).game.leader == :rival)
}
