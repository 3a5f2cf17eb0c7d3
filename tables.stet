// The tables that nearly every number uses, which are built when the program is compiled.
//
// They're in one record so that a function that's passed it reaches them all from one register.

import ./decades { Decades }
import ./digits { Triples }
import ./exponential { Counts }
import ./long { Powers }
import ./narrow { Layouts }

pub type Tables {
  pub readonly triples: Triples,
  pub readonly decades: Decades,
  pub readonly counts: Counts,
  pub readonly layouts: Layouts,
  pub readonly powers: Powers,
}
  // The prover checks each entry of these, in exact arithmetic.
  claim @decades.is_right()
  claim @counts.is_right()
  claim @layouts.is_right()
  claim @powers.is_right()

// A proof knows a constant's value, so each table that has a claim above is a constant of its own.
const built_decades = decades.build()
const built_counts = exponential.build_counts()
const built_layouts = narrow.build_layouts()
const built_powers = long.build_powers()

pub const tables = Tables {
  triples: digits.build_triples(),
  decades: built_decades,
  counts: built_counts,
  layouts: built_layouts,
  powers: built_powers,
}
