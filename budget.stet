// Limits the work of folding to a multiple of a graph's size. A unit of work is a pair of nodes
// that's tested or linked, or a neighbor that's looked at.
//
// Each node has an allowance of its own, so a costly part of a graph can't use up what a cheap part
// needs. Work that an allowance doesn't cover comes out of a reserve that they all share.

import ./graph { Graph, Node }
import ./scalar { Scalar }

// A node is allowed this much work for itself, and as much for each of its links.
const allowance_per_item = 16

// The reserve has this much for each node and each link.
const reserve_per_item = 4

// A job this small isn't counted. Each node and each new link only gives rise to so many jobs.
const free_work = 64

pub type Budget {
  allowances: List<Int>,
  reserve: Int,
  is_limited: Bool,
  // Whether any job was refused, so that a fold may have been left unmade.
  pub readonly has_left_folds: Bool = false,
}
  claim every allowance in @allowances { allowance >= 0 }

pub fn Budget.new<N: Scalar>(graph: Graph<N>, is_limited: Bool) -> Budget {
  allowances = List.filled_by(graph.node_count(), node => {
    allowance_per_item * (1 + graph.degree(Node(node), :sources) + graph.degree(Node(node), :users))
  })

  Budget {
    allowances,
    reserve: reserve_per_item * (graph.node_count() + graph.link_count),
    is_limited,
  }
}

// All the work that can still be paid for.
spec fn Budget.total(self) -> Int { @allowances.sum() + @reserve }

// Says whether a job on a node can be paid for, and remembers if it can't.
pub fn Budget.approves(edit self, node: Node, work: Int) -> Bool {
  claim identical(self, Budget { ..old self, has_left_folds: old @has_left_folds or not result })

  if work <= free_work or not @is_limited or work <= @allowances[node] + @reserve { return true }
  @has_left_folds = true
  false
}

// Pays for a job that was approved.
pub fn Budget.spend(edit self, node: Node, work: Int) {
  claim work <= free_work or @total() == (old self).total() - work
  claim every other, allowance in old @allowances {
    other == node or @allowances[other] == allowance
  }

  if work <= free_work { return }
  own = min(work, @allowances[node])
  @allowances[node] -= own
  @reserve -= work - own
}

// Shares out what's left of a node's allowance.
pub fn Budget.pass_on(edit self, node: Node, heirs: [Node]) {
  claim @total() <= (old self).total()

  if heirs.is_empty() { return }
  share = replace(edit @allowances[node], 0) / heirs.size
  for done, heir in heirs {
    invariant @total() + share * (heirs.size - done) <= (old self).total()

    @allowances[heir] += share
  }
}
