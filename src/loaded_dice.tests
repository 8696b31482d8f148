// Lets a scene choose the seed of a draw.

pub shared port ChosenSeed = SeedChoice { get, set }

pub data SeedChoice { seed: u64? = none }

pub fn SeedChoice.get(self) -> u64? { @seed }
pub fn SeedChoice.set(edit self, seed: u64?) { @seed = seed }

// Gives the server the chosen seed, while there is one, and leaves its other random numbers alone.
pub data LoadedDice {}

pub LoadedDice is Random {
  forward below

  fn bytes(self, n: Int) -> List<u8> {
    if n == 8 and ChosenSeed.get() is some(seed) {
      var loaded = List<u8>()
      loaded.put_le64(seed)
      return loaded
    }

    Random.bytes(n)
  }
}
