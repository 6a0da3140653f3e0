import ./samples { fixed_primes }

// Random residues have smaller pieces than these, and hardly ever use half of the tolerance.
test "residues with the largest pieces are missed at no position" {
  (p, q) = (fixed_primes().moduli[0], fixed_primes().moduli[2])
  residue: Residue = each(0x3fff_7fff_7fff_7fff, 0x3fff_7fff_7fff_8000)
  (inverses, x, y): (Pair, Residue, Residue) =
    ([p.inverse(q.value), q.inverse(p.value)], p.inverse(residue), q.inverse(residue))
  for first in 0..4096 by group_words {
    // Each factor slides the residues down to a small amount.
    factors: List<Pair> =
      List.filled_by(group_words, k => [p.multiply(first + k, x), q.multiply(first + k, y)])
    var suspects = [u32(0)]
    sift([Group([p, q], inverses, factors)], [residue, residue], edit suspects)
    expect suspects == [u32.max_value()]
  }
}
