// The small broadcasts that seeded tests are run on.
import random { Rng }
import ./plan { Ring }
import ./simulation { Setup }

// It has 4 to 7 branches, with the liar and the source in any place. The sizes are in bytes.
pub fn draw_setup(edit rng: Rng, min_size: Size, max_size: Size, max_chunk_size: Size) -> Setup {
  branch_count = rng.between(4, 7)
  master = Frozen.of(rng.bytes(rng.between(min_size, max_size)))
  chunk_size = rng.between(1, max_chunk_size)
  (liar, source) = (rng.below(branch_count), rng.below(branch_count))
  Setup { master, ring: Ring { branch_count, source }, chunk_size, liar }
}
