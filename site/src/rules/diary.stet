// A game with its history: the seed that dealt it, and every move since. Those two are all that it
// takes to bring the game back, and only the rules' own moves can do that.
import ./cards { Bundle }
import ./climb { Climb }
import ./game { Game, Side, deal }
import ./road { Outcome }
import ./truth { is_in_order }

pub type Move = load(Side, Bundle) | climb(Outcome)

pub type Diary {
  pub readonly seed: Int,
  pub readonly moves: List<Move> = [],
  pub readonly game: Game,
}
  claim identical(played(@seed, @moves), some(@game))
  claim is_in_order(@game)

pub fn Diary.new(seed: Int) -> Diary { Diary { seed, game: deal(seed, has_wagers: false) } }

// Returns false if the game refuses the card.
pub fn Diary.load(edit self, side: Side, bundle: Bundle) -> Bool {
  claim @seed == old @seed
  claim @moves == if result { old @moves + [Move.load(side, bundle)] } else { old @moves }

  if not @game.load(side, bundle) { return false }
  @moves.push(:load(side, bundle))
  true
}

pub fn Diary.climb(edit self) -> Climb {
  claim @seed == old @seed and @moves == old @moves + [Move.climb(result.outcome)]

  climb = @game.climb()
  @moves.push(:climb(climb.outcome))
  climb
}

// Gives none if any move breaks the rules.
pub fn replay(seed: Int, moves: [Move]) -> Diary? {
  claim (result is none) == (played(seed, moves) is none)
  claim if result is some(diary) { diary.seed == seed and diary.moves == moves }

  var game = deal(seed, has_wagers: false)
  for done, move in moves {
    invariant identical(played(seed, moves[..done]), some(game)) and is_in_order(game)

    game = try after(game, move)
  }

  Diary { seed, moves, game }
}

// A slope is climbed afresh, so a move that misstates its outcome is refused.
fn after(take game: Game, move: Move) -> Game? {
  claim if result is some(next) {
    match move {
      :load(side, bundle) => game.turn == :load(side) and game.rider(side).hand().has(bundle.bunch)
      :climb(outcome) => {
        total = game.you.kilos() + game.rival.kilos()
        (outcome != :pulled) == (total > game.road[game.climbs.size].limit)
          and next.climbs.last()?.outcome == outcome
      }
    }
  }

  is_legal = match move {
    :load(side, bundle) => game.load(side, bundle)
    :climb(outcome) => game.turn == :climb and game.climb().outcome == outcome
  }

  if is_legal { game } else { none }
}

spec fn played(seed: Int, moves: [Move]) -> Game? {
  last = moves.last() else return deal(seed, has_wagers: false)
  after(try played(seed, moves[..moves.size - 1]), last)
}

// A replay gives back the very same game, down to the order of both decks.
pub proof fn replay_restores(diary: Diary) {
  claim if replay(diary.seed, diary.moves) returns again {
    again is some(restored) and identical(restored.game, diary.game)
  }
}
