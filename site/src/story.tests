import ./rules/cards { Bundle }
import ./rules/deduce { loads_now }
import ./rules/helpers { load_both, played, remembering, stacked_game }

expect exact_spans([0]) == "0 kg"
expect exact_spans([5, 15, 20, 30, 35, 40, 50]) == "5, 15–20, 30–40, 50 kg"

expect recollection(remembering(0, 0)) is none
expect recollection(remembering(1, 1)) == "Remembers 1 bluff in 1 bundle."
expect recollection(remembering(0, 3)) == "Remembers 0 bluffs in 3 bundles."
expect recollection(remembering(3, 8)) == "Remembers 3 bluffs in 8 bundles, and is wary."

fn told(phase: Phase, game: Game) -> Caption {
  falter = game.climbs.last_where(climb => climb.outcome != :pulled)
  caption(phase, game.sight(:you), falter, "Déo", false)
}

test "a slope survived is told as a limit on the rival's load" {
  expect told(:choosing, played([70, 95, 200], [30, 5], [20, 10])) == Caption {
    headline: "Loading at Nyambuye",
    detail: "The engine held, so Déo came up that slope with 60 kg at most. "
      + "You load first, and Déo is watching.",
  }
}

test "a slope that rules nothing out isn't told as a limit" {
  roomy = "The engine had room for anything Déo could have been carrying."
  tight = "The engine held, so Déo came up that slope with 35 kg at most."
  (yours, words, badge) = each((30, roomy, "5–40 kg"), (35, tight, "5–35 kg"))
  var game = played([70, 200], [yours], [10])
  expect told(:arriving, game).detail == words and span(loads_now(game.sight(:you))) == badge

  // His next bundle has no bearing on the slope behind.
  expect game.load(:rival, Bundle.honest(15))
  expect told(:choosing, game).detail == "{words} Déo has loaded a tucked bundle."
}

test "what an earlier slope has ruled out isn't news" {
  // The first slope leaves him 10 kg at most, so a second tuck can't bring him over 50.
  expect told(:arriving, played([60, 105, 200], [50, 5], [10, 20])).detail.contains("had room")
  expect told(:arriving, played([60, 100, 200], [50, 5], [10, 20])).detail.contains("45 kg at most")
}

test "level loads are told with both sales" {
  expect told(:pushing, played([90, 95], [30, 20], [45, 5])) == Caption {
    headline: "Dead level: you both push",
    detail: "Your 50 kg and Déo's 50 kg make 100 kg, and the limit is 95 kg. "
      + "You sell a 30 kg bunch for just 300 francs. Déo sells a 45 kg bunch for just 450 francs.",
  }
}

test "a falter is told with each rider's own load, and only the heavier one's sale" {
  expect told(:pushing, played([60, 200], [20], [45])).detail
    == "Your 20 kg and Déo's 45 kg make 65 kg, and the limit is 60 kg. "
      + "Déo sells a 45 kg bunch for just 450 francs."
}

test "a falter names the passed bluffs that it uncovered, and no earlier or called one" {
  yours: List<Bunch> = [15, 5, 20, 10, 25, 30, 35]
  theirs: List<Bunch> = [5, 15, 10, 40, 20, 25, 30]
  var game = stacked_game([5, 500, 500, 500, 500, 500, 5], yours, theirs)
  for stop in 0..7 {
    if stop == 3 {
      expect game.load(:rival, Bundle.disguised(40)) and game.call(:you)
    }

    load_both(edit game, Bundle.disguised(yours[stop]), Bundle.disguised(theirs[stop]))
    _ = game.climb()
    if stop == 0 {
      expect told(:groaning, game).detail
        .ends_with("5 kg. Your 15 kg was a bluff that passed, and wins 5 kg.")
    }
  }

  expect told(:pushing, game).detail.ends_with(
    "francs. Your 20, 25 and 35 kg were bluffs that passed, and win 15 kg. "
      + "Déo's 15 and 25 kg were bluffs that passed, and win 10 kg."
  )
}

test "the verdict gives each rider their own load" {
  expect verdict(played([200], [20], [45]), "Déo") == Caption {
    headline: "Déo takes the market",
    detail: "You brought 20 kg above the clouds, and Déo brought 45 kg.",
  }
}

test "the verdict says how a tie was settled" {
  broken = verdict(played([50, 200], [50, 45], [20, 25]), "Déo")
  expect broken.headline == "The market is yours!" and broken.detail.ends_with("sales decide it.")
  drawn = verdict(played([200, 200], [10, 35], [20, 25]), "Déo")
  expect drawn.headline == "Honours even" and drawn.detail.ends_with("the same at the roadside.")
}
