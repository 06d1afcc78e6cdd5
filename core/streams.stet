// Shares out a seed's streams of random numbers: even ones to gaps, and odd ones to grains.
//
// Each has its own, so skipping a grain never changes another, and nothing about a grain's sound
// changes the rhythm. Every saved seed depends on this numbering.

import random

// Returns the random numbers for the wait before a grain. Grains are counted from 0, including
// those that are skipped.
pub fn gap_stream(seed: Int, index: Int) -> random.Rng {
  require 0 <= index <= 1 << 57

  random.stream(seed, 2 * index)
}

// Returns the random numbers for that grain's own values and place.
pub fn grain_stream(seed: Int, index: Size) -> random.Rng { random.stream(seed, 2 * index + 1) }
