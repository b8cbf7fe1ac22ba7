// The words that tell the player what has happened, and what they can learn from it.
import ./phase { Phase }
import ./rules/cards { Bunch, deck, weigh }
import ./rules/climb { Climb }
import ./rules/deduce { loads_before_last_slope }
import ./rules/game { Game, Side }
import ./rules/memory { Memory }
import ./rules/road { Outcome, place_name }
import ./rules/sight { Sight }
import ./rules/wager { Wager, stake }

// Prices are in Burundian francs for a kilo. A whole deck sold at the roadside fetches less than
// the smallest bunch does at the summit, so the winner is always the one who earned more.
pub const summit_price = 1000
pub const roadside_price = 10

claim weigh(deck) * roadside_price < deck[0] * summit_price

pub data Caption { headline: Text, detail: Text }

pub fn francs(amount: Int) -> Text { "{amount.with_commas()} francs" }

// The range of some weights, which are given lightest first.
pub fn span(loads: [Int]) -> Text {
  if loads.size == 1 { "{loads[0]} kg" } else { "{loads[0]}–{loads[loads.size - 1]} kg" }
}

// The same, but broken wherever a step of five kilos is missing, as in "65–80, 90 kg".
pub fn exact_spans(loads: [Int]) -> Text {
  var words = ""
  for load in loads {
    if not loads.has(load - 5) {
      words.add(if words.is_empty() { "{load}" } else { ", {load}" })
    } else if not loads.has(load + 5) {
      words.add("–{load}")
    }
  }

  "{words} kg"
}

// Gives none while the memory is empty.
pub fn recollection(memory: Memory) -> Text? {
  if memory.bundles() == 0 { return none }
  bluffs = memory.bluffs().with_noun("bluff", "bluffs")
  bundles = memory.bundles().with_noun("bundle", "bundles")
  "Remembers {bluffs} in {bundles}{if memory.is_wary() { ", and is wary" } else { "" }}."
}

pub fn caption(phase: Phase, sight: Sight, falter: Climb?, rival: Str, is_wary: Bool) -> Caption {
  match (phase, falter) {
    (:groaning, some(climb)) => Caption {
      headline: "The engine groans!",
      detail: overload(climb, rival) + passed_bluffs(sight, rival),
    }
    (:pushing, some(climb)) => letting_go(climb, sight, rival)
    (:arriving, some(_)) => Caption {
      headline: "On to {place_name(sight.stop)}",
      detail: "The lorry stops to unload, and there's time to catch up.",
    }
    (:arriving, none) => Caption {
      headline: "The lorry pulls you both",
      detail: clue(sight, rival),
    }
    (:choosing, _) => at_village(sight, rival, is_wary)
    (:rival_calling, _) if sight.called_wager() is some(wager) => Caption {
      headline: "{rival} calls!",
      detail: describe_call(wager, rival),
    }
    (:title | :summit, _) => Caption { headline: place_name(sight.stop), detail: "" }
    else => Caption { headline: "Hold tight…", detail: setting_off(sight, rival) }
  }
}

// A call is still told here, so that there's time to read it.
fn setting_off(sight: Sight, rival: Str) -> Text {
  sums = "You carry {sight.me.kilos()} kg, and the lorry can pull {sight.limit()} kg in all."
  if sight.called_wager() is some(wager) { "{describe_call(wager, rival)} {sums}" } else { sums }
}

fn describe_call(wager: Wager, rival: Str) -> Text {
  caller = if wager.owner == :you { rival } else { "You" }
  whose = if wager.owner == :you { "your" } else { "{rival}'s" }
  truth = if wager.bundle.is_bluff() { "a bluff" } else { "honest" }
  winner = if wager.winner() == :you { "You win" } else { "{rival} wins" }
  "{caller} called, and {whose} {wager.bundle.bunch} kg was {truth}. {winner} {stake} kg."
}

fn at_village(sight: Sight, rival: Str, is_wary: Bool) -> Caption {
  headline = "Loading at {place_name(sight.stop)}"
  if sight.called_wager() is some(wager) {
    return Caption {
      headline,
      detail: "{describe_call(wager, rival)} Now load a bunch of your own.",
    }
  }

  turn = if sight.have_they_loaded and sight.them.covers.last() is some(cover) {
    "{rival} has loaded a {cover.wrap().name} bundle."
  } else {
    "You load first, and {rival} is {if is_wary { "wary" } else { "watching" }}."
  }

  // Your load is still under leaves only if the lorry managed the last slope.
  var detail = if sight.me.bundles.is_empty() { turn } else { "{clue(sight, rival)} {turn}" }
  if sight.stop == 0 {
    detail.add(" Pick a bunch, and then choose how to hide it under leaves.")
  }

  Caption { headline, detail }
}

fn clue(sight: Sight, rival: Str) -> Text {
  room = sight.road[sight.stop - 1].limit - sight.me.kilos()
  if loads_before_last_slope(sight).all(load => load <= room) {
    "The engine had room for anything {rival} could have been carrying."
  } else {
    "The engine held, so {rival} came up that slope with {room} kg at most."
  }
}

fn overload(climb: Climb, rival: Str) -> Text {
  "Your {weigh(climb.mine)} kg and {rival}'s {weigh(climb.theirs)} kg make {climb.total()} kg, "
    + "and the limit is {climb.limit} kg."
}

fn letting_go(climb: Climb, sight: Sight, rival: Str) -> Caption {
  var detail = overload(climb, rival)
  if climb.outcome.costs_me() { detail.add(" You sell {sale(climb.mine)}.") }
  if climb.outcome.costs_them() { detail.add(" {rival} sells {sale(climb.theirs)}.") }
  detail.add(passed_bluffs(sight, rival))
  headline = match climb.outcome {
    :i_push => "You let go and push"
    :they_push => "{rival} lets go and pushes"
    else => "Dead level: you both push"
  }

  Caption { headline, detail }
}

// A sentence for each rider whose bluffs the falter has shown, with a space before it.
fn passed_bluffs(sight: Sight, rival: Str) -> Text {
  var words = ""
  for side in Side.all {
    bluffs = sight.bluffs_brought_to_light()
      .filter(wager => wager.owner == side)
      .map(wager => "{wager.bundle.bunch}")
    last = bluffs.last() else continue
    whose = if side == :you { "Your" } else { "{rival}'s" }
    words.add(
      if bluffs.size == 1 {
        " {whose} {last} kg was a bluff that passed, and wins {stake} kg."
      } else {
        " {whose} {bluffs[..bluffs.size - 1].join(", ")} and {last} kg were bluffs that passed, and win {stake * bluffs.size} kg."
      }
    )
  }

  words
}

fn sale(load: [Bunch]) -> Text {
  best = load.max() else panic("a rider loads before each slope")
  "a {best} kg bunch for just {francs(best * roadside_price)}"
}

pub fn recount(outcome: Outcome, rival: Str) -> Text {
  match outcome {
    :pulled => "Pulled"
    :i_push => "You pushed"
    :they_push => "{rival} pushed"
    :both_push => "Both pushed"
  }
}

pub fn verdict(game: Game, rival: Str) -> Caption {
  headline = match game.winner() {
    some(:you) => "The market is yours!"
    some(:rival) => "{rival} takes the market"
    none => "Honours even"
  }

  (yours, theirs) = (game.market_kilos(:you), game.market_kilos(:rival))
  you = if game.wagers.any(wager => wager.winner() is not none) {
    "With the wagers paid, you"
  } else {
    "You"
  }

  detail = if yours != theirs {
    "{you} brought {yours} kg above the clouds, and {rival} brought {theirs} kg."
  } else if game.winner() is none {
    "{you} each brought {yours} kg above the clouds, and took the same at the roadside."
  } else {
    "{you} each brought {yours} kg above the clouds, so the roadside sales decide it."
  }

  Caption { headline, detail }
}
