// The linear algebra modulo the prime that the proofs about derivatives share.

import ../residue { prime }

pub spec fn congruent(a: Int, b: Int) -> Bool { (a - b) % prime == 0 }

pub proof fn scale(factor: Int, a: Int, b: Int) {
  require congruent(a, b)
  claim congruent(factor * a, factor * b)
}

// A number for each step of a record, such as its derivative with respect to some input.
pub spec data Values { list: List<Int> }

pub spec fn Values.at(self, position: Int) -> Int { @list.get(position) else 0 }

// A link into some step, from the step at the position `source`.
pub spec data Term { source: Int, slope: Int }

// The chain rule: what flows into a step along its links, if the other steps have these values.
pub spec fn inflow(terms: [Term], values: Values) -> Int {
  terms.sum(term => term.slope * values.at(term.source))
}
