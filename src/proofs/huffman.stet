// Why the lengths that come from Huffman's tree leave no string of bits unused.

part of prefix_code

// Like `share`, for the codewords of this length or more.
spec fn share_from(counts: LengthCounts, length: Int) -> Int {
  decreases max_length + 1 - length

  if not (0 <= length <= max_length) { return 0 }
  counts[length] * (max_symbols >> length) + share_from(counts, length + 1)
}

// The share of a fork's child, given each fork's depth.
spec fn child_share(depths: [Int], fork: Int) -> Int {
  if 0 <= fork < depths.size and depths[fork] >= 0 {
    max_symbols >> min(depths[fork] + 1, max_length)
  } else {
    0
  }
}

// The share of the nodes that have these parents.
spec fn children_share(depths: [Int], parents: [Int]) -> Int {
  parents.sum(parent => child_share(depths, parent))
}

// The same, if the forks `from..to` have two children each.
spec fn pairs_share(depths: [Int], from: Int, to: Int) -> Int {
  decreases to - from

  if to <= from {
    0
  } else {
    pairs_share(depths, from, to - 1) + 2 * child_share(depths, to - 1)
  }
}

// The queues are `leaf..leaf_count` and `fork..parent`, and `weight` has been taken out of them.
spec fn are_queued(
  weights: [Int],
  leaf_count: Int,
  leaf: Int,
  fork: Int,
  parent: Int,
  weight: Int,
) -> Bool {
  weights.size == 2 * leaf_count + 1
    and 0 <= leaf <= leaf_count
    and leaf_count < fork <= parent <= 2 * leaf_count
    and weight >= 0
    and weight + weights[leaf..leaf_count].sum() + weights[fork..parent].sum() <= 1 << 42
    and every k, own in weights {
      if k == leaf_count or k >= parent { own == 1 << 60 } else { 0 <= own <= 1 << 42 }
    }
}

// The nodes before `leaf` and `fork` are the children of the forks before `parent`, which have two
// each, and of `parent` itself.
spec fn is_forest(
  parents: [Int],
  leaf_count: Int,
  leaf: Int,
  fork: Int,
  parent: Int,
  children: Int,
) -> Bool {
  parents.size == 2 * leaf_count + 1
    and 0 <= leaf <= leaf_count
    and leaf_count < fork <= parent <= 2 * leaf_count
    and leaf + fork - (leaf_count + 1) == 2 * (parent - (leaf_count + 1)) + children
    and (fork < parent or children > 0 or parent == leaf_count + 1)
    and (every k in 0..leaf { leaf_count < parents[k] < 2 * leaf_count })
    and (every k in leaf_count + 1..fork { k < parents[k] < 2 * leaf_count })
    and (every k in fork..parents.size { parents[k] == 0 })
    and every depths: List<Int> {
      children_share(depths, parents[..leaf])
          + children_share(depths, parents[leaf_count + 1..fork])
        == pairs_share(depths, leaf_count + 1, parent) + children * child_share(depths, parent)
    }
}

spec fn is_tree(parents: [Int], leaf_count: Int) -> Bool {
  is_forest(parents, leaf_count, leaf_count, 2 * leaf_count - 1, 2 * leaf_count, 0)
}

// Two children have at least their parent's share. It's more if they were cut short.
proof fn leaves_fill_root(tree: [Int], depths: List<Int>, leaf_count: Int) {
  spec root = 2 * leaf_count - 1

  require is_tree(tree, leaf_count), depths.size == tree.size, depths[root] == 0
  require every k in leaf_count + 1..root { depths[k] == depths[tree[k]] + 1 and depths[k] > 0 }

  claim children_share(depths, tree[..leaf_count]) >= max_symbols

  forks_are_filled(tree, depths, leaf_count + 1, root)
}

proof fn forks_are_filled(tree: [Int], depths: [Int], from: Int, to: Int) {
  require 0 <= from <= to <= tree.size, depths.size == tree.size
  require every k in from..to {
    0 <= tree[k] < depths.size and depths[k] == depths[tree[k]] + 1 and depths[k] > 0
  }

  decreases to - from
  claim children_share(depths, tree[from..to]) <= pairs_share(depths, from, to)

  if from < to { forks_are_filled(tree, depths, from, to - 1) }
}

// These depths give no share to a codeword of the greatest length.
spec fn uncut(depths: [Int]) -> [Int] {
  depths.map(depth => if depth + 1 < max_length { depth } else { -1 })
}

// So the others never take more than there is.
proof fn uncut_leaves_fit(tree: [Int], depths: List<Int>, leaf_count: Int) {
  spec root = 2 * leaf_count - 1

  require is_tree(tree, leaf_count), depths.size == tree.size, depths[root] == 0
  require every k in leaf_count + 1..root { depths[k] == depths[tree[k]] + 1 and depths[k] > 0 }

  claim children_share(uncut(depths), tree[..leaf_count]) <= max_symbols

  uncut_forks_fit(tree, depths, leaf_count + 1, root)
}

proof fn uncut_forks_fit(tree: [Int], depths: [Int], from: Int, to: Int) {
  require 0 <= from <= to <= tree.size, depths.size == tree.size
  require every k in from..to {
    0 <= tree[k] < depths.size and depths[k] == depths[tree[k]] + 1 and depths[k] > 0
  }

  decreases to - from
  claim children_share(uncut(depths), tree[from..to]) >= pairs_share(uncut(depths), from, to)

  if from < to { uncut_forks_fit(tree, depths, from, to - 1) }
}
