// All of the game's chance comes through here, so that a page test can choose its ride.

const seed_count = 1_000_000_000

pub port Seeds {
  draw() -> Int
}

pub data RandomSeeds {}

pub RandomSeeds is Seeds {
  fn draw(self) -> Int {
    // A seed is one random number, and nothing in the game has a say in it.
    claim Random.below.calls.size == 1 and Random.below(seed_count) returned result

    Random.below(seed_count)
  }
}
