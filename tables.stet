// The tables that nearly every number uses, which are built when the program is compiled.
//
// They're in one record so that a function that's passed it reaches them all from one register.

import ./decades { Decades }
import ./digits { Triples }
import ./exponential { Counts }
import ./long { Powers }
import ./narrow { Layouts }

pub data Tables {
  triples: Triples,
  decades: Decades,
  counts: Counts,
  layouts: Layouts,
  powers: Powers,
}

pub const tables = Tables {
  triples: digits.build_triples(),
  decades: decades.build(),
  counts: exponential.build_counts(),
  layouts: narrow.build_layouts(),
  powers: long.build_powers(),
}
