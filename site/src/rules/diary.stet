// A game with its history: how it was dealt, and every move since. Those are all that it
// takes to bring the game back, and only the rules' own moves can do that.
import ./cards { Bundle }
import ./climb { Climb }
import ./game { Game, Side, deal }
import ./road { Outcome }
import ./truth { is_in_order }

pub type Move = load(Side, Bundle) | call(Side) | climb(Outcome)

pub type Diary {
  pub readonly seed: Int,
  pub readonly has_wagers: Bool,
  pub readonly moves: List<Move> = [],
  pub readonly game: Game,
}
  claim identical(played(@seed, @has_wagers, @moves), some(@game))
  claim is_in_order(@game)

pub fn Diary.new(seed: Int, has_wagers: Bool = true) -> Diary {
  Diary { seed, has_wagers, game: deal(seed, has_wagers) }
}

// Returns false if the game refuses the card.
pub fn Diary.load(edit self, side: Side, bundle: Bundle) -> Bool {
  claim @seed == old @seed
  claim @moves == if result { old @moves + [Move.load(side, bundle)] } else { old @moves }

  if not @game.load(side, bundle) { return false }
  @moves.push(:load(side, bundle))
  true
}

// Returns false if the game refuses the call.
pub fn Diary.call(edit self, side: Side) -> Bool {
  claim @seed == old @seed
  claim @moves == if result { old @moves + [Move.call(side)] } else { old @moves }

  if not @game.call(side) { return false }
  @moves.push(:call(side))
  true
}

pub fn Diary.climb(edit self) -> Climb {
  claim @seed == old @seed and @moves == old @moves + [Move.climb(result.outcome)]

  climb = @game.climb()
  @moves.push(:climb(climb.outcome))
  climb
}

// Gives none if any move breaks the rules.
pub fn replay(seed: Int, has_wagers: Bool, moves: [Move]) -> Diary? {
  claim (result is none) == (played(seed, has_wagers, moves) is none)
  claim if result is some(diary) {
    diary.seed == seed and diary.has_wagers == has_wagers and diary.moves == moves
  }

  var game = deal(seed, has_wagers)
  for done, move in moves {
    invariant identical(played(seed, has_wagers, moves[..done]), some(game)) and is_in_order(game)

    game = try after(game, move)
  }

  Diary { seed, has_wagers, moves, game }
}

// A slope is climbed afresh, so a move that misstates its outcome is refused.
fn after(take game: Game, move: Move) -> Game? {
  claim if result is some(next) {
    match move {
      :load(side, bundle) => game.turn == :load(side) and game.rider(side).hand().has(bundle.bunch)
      :call(side) => game.can_call(side)
      :climb(outcome) => {
        total = game.you.kilos() + game.rival.kilos()
        (outcome != :pulled) == (total > game.road[game.climbs.size].limit)
          and next.climbs.last()?.outcome == outcome
      }
    }
  }

  is_legal = match move {
    :load(side, bundle) => game.load(side, bundle)
    :call(side) => game.call(side)
    :climb(outcome) => game.turn == :climb and game.climb().outcome == outcome
  }

  if is_legal { game } else { none }
}

spec fn played(seed: Int, has_wagers: Bool, moves: [Move]) -> Game? {
  last = moves.last() else return deal(seed, has_wagers)
  after(try played(seed, has_wagers, moves[..moves.size - 1]), last)
}

// A replay gives back the very same game, down to the order of both decks.
pub proof fn replay_restores(diary: Diary) {
  claim if replay(diary.seed, diary.has_wagers, diary.moves) returns again {
    again is some(restored) and identical(restored.game, diary.game)
  }
}
