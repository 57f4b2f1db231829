// Where each department's members and row are. None of this changes once a scheduler is made.
part of row_scheduler

// True if the accounts before `end` have their seats, in rows that take up this many blocks.
spec fn is_laid_out(city: Tree, nodes: [Node], end: Int, block_count: Int) -> Bool {
  nodes.size == city.accounts.size
    and 0 < end <= nodes.size
    and (every id, node in nodes {
      node.parent == city.accounts[id].parent and node.shares == city.accounts[id].shares
    })
    and (every id in 1..end { is_seated(nodes[id], id, nodes[city.accounts[id].parent]) })
    and (every id, node in nodes { has_row(city, id, node, end, block_count) })
    and (every a in 1..end {
      every b in 1..end {
        if nodes[a].parent == nodes[b].parent {
          is_in_ratio(nodes[a].full_rate, nodes[a].shares, nodes[b].full_rate, nodes[b].shares)
        }
      }
    })
    and (every b in 0..nodes.size {
      every a in 0..b { are_apart(nodes[a], nodes[b]) }
    })
    and if block_count > 0 {
      nodes[root].first_member == root + 1
        and nodes[root].first_block == 0
        and nodes[root].block_count > 0
    }
}

spec fn is_seated(node: Node, id: Int, department: Node) -> Bool {
  department.first_member <= id < department.first_member + department.member_count
    and is_slow_enough(node.full_rate, department.seat_mask)
}

spec fn has_row(city: Tree, id: Int, node: Node, end: Int, block_count: Int) -> Bool {
  require end <= city.accounts.size

  if node.block_count == 0 {
    return node.member_count == 0 and node.first_member == 0 and node.first_block == 0
  }

  0 < node.member_count <= node.block_count * block_size <= node.seat_mask + 1
    and is_mask(node.seat_mask)
    and (node.block_count > 3 or node.seat_mask == [15, 31, 63][node.block_count - 1])
    and node.first_block + node.block_count <= block_count
    and root < node.first_member
    and node.first_member + node.member_count <= end
    and every member in node.first_member..node.first_member + node.member_count {
      city.accounts[member].parent == id
    }
}

spec fn is_mask(mask: Int) -> Bool { mask == 15 or mask == 31 or mask == 63 or mask == 127 }

spec fn are_apart(a: Node, b: Node) -> Bool {
  a.first_block + a.block_count <= b.first_block or b.first_block + b.block_count <= a.first_block
}

// True if one unit of use, at this rate, is at most half the seats' span.
spec fn is_slow_enough(rate: Int, seat_mask: Int) -> Bool {
  rate * magnification <= (seat_mask + 1) * (1 << 63)
}

// True if rates are inversely proportional to shares, but for rounding down.
spec fn is_in_ratio(a_rate: Int, a_shares: Int, b_rate: Int, b_shares: Int) -> Bool {
  opaque

  a_rate * a_shares < (b_rate + 1) * b_shares
}

spec fn Node.is_unused(self) -> Bool {
  @amount == 0 and @epoch == 0 and @rounded == 0 and @shift == 0
}

spec fn Node.is_placed_as(self, other: Node) -> Bool {
  @full_rate == other.full_rate
    and @shares == other.shares
    and @parent == other.parent
    and @first_member == other.first_member
    and @member_count == other.member_count
    and @first_block == other.first_block
    and @block_count == other.block_count
    and @seat_mask == other.seat_mask
}
