// Lays out the tree of clusters as a dendrogram.
import ./agreement { Share }
import ./piles { Card }
import ./tree { Tree }

// `x` runs from 0, where everyone agrees, to 100, where nobody does. `y` counts rows.
pub data Point { x: F64, y: F64 }

// The bracket that joins two clusters at `x`. `card` is one of the cards in them.
pub data Branch { top: Point, bottom: Point, x: F64, card: Card, agreement: Share }

pub fn lay_out(tree: Tree) -> List<Branch> {
  var tips = List.filled(tree.root.card_count, Point { x: 0.0, y: 0.0 })
  for row, card in tree.leaves() { tips[card].y = F64(row) + 0.5 }

  var branches = List<Branch>()
  for level in tree.levels {
    join = level.join
    (top, bottom) = (tips[join.first], tips.remove(join.second))
    x = 100.0 - 100.0 * F64(join.agreement.part) / F64(max(join.agreement.whole, 1))
    card = level.clusters.all[join.first].cards[0]
    branches.push(Branch { top, bottom, x, card, agreement: join.agreement })
    tips[join.first] = Point { x, y: (top.y + bottom.y) / 2.0 }
  }

  branches
}
