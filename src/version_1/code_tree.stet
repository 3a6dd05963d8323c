// A Huffman tree, which spells each byte of a text as a few left and right turns.
//
// The text coder predicts one turn at a time. Common bytes take about four turns and not eight, so
// the tree is there for speed.

import /src/bits { Corrupt }
import ./models { Numbers }
import ./range_coder { Decoder, Encoder }

// A fork is numbered from 0, which is the root. The leaf of byte b is `first_leaf + b`.
pub const first_leaf = 256
pub type Node = Int where 0 <= it < first_leaf + 256

// How common each byte is, as the number of binary digits in its count.
pub data Census { widths: [CountWidth; 256] }
type CountWidth = Int where 0 <= it <= max_count_width
const max_count_width = 24

// The turns from the root to a leaf, with the first as the highest of `count` bits.
pub data Route { turns: u64, count: Size }

pub data CodeTree { children: [[Node; 2]; first_leaf], fork_count: Size }

pub fn Census.of(text: [u8]) -> Census {
  var counts = [0; 256]
  for byte in text { counts[byte] += 1 }

  // Counting all very common bytes alike keeps every route shorter than 64 turns.
  var widths: [CountWidth; 256] = [0; 256]
  for byte, count in counts { widths[byte] = min(count.bit_width(), max_count_width) }
  Census { widths }
}

pub fn Census.put(self, edit encoder: Encoder) {
  var models = [Numbers(), Numbers()], was_used = false
  for width in @widths {
    models[Int(was_used)].put(edit encoder, width)
    was_used = width > 0
  }
}

pub fn Census.get(edit decoder: Decoder) -> Census fails Corrupt {
  var models = [Numbers(), Numbers()], was_used = false
  var widths: [CountWidth; 256] = [0; 256]
  for edit width in widths {
    width = CountWidth.of(models[Int(was_used)].get(edit decoder)) else fail Corrupt {}
    was_used = width > 0
  }

  Census { widths }
}

data Subtree { root: Node, weight: Size }

// It's a leaf, or a fork in `from..to`.
pub spec fn is_node(node: Int, from: Int, to: Int) -> Bool {
  from <= node < to or node >= first_leaf
}

pub fn CodeTree.new(census: Census) -> CodeTree {
  // Every turn leads further from the root, so any turns come to a leaf.
  claim result.fork_count > 0
  claim every fork in 0..result.fork_count {
    fork < first_leaf
      and every child in result.children[fork] { is_node(child, fork + 1, result.fork_count) }
  }

  // Bytes 0 and 1 always get a leaf, so that there's a fork, and every byte costs something.
  var subtrees = List<Subtree>()
  for byte, width in census.widths {
    invariant subtrees.sum(subtree => subtree.weight) <= byte << max_count_width
    invariant min(byte, 2) <= subtrees.size <= byte
    invariant every subtree in subtrees { subtree.root >= first_leaf }

    if width > 0 or byte < 2 {
      subtrees.push(Subtree { root: first_leaf + byte, weight: 1 << width })
    }
  }

  // The heaviest forks are made last and get the lowest numbers, so the text coder's busiest
  // votes share a cache line.
  subtrees.sort_by(subtree => -subtree.weight)
  fork_count = subtrees.size - 1
  var children: [[Node; 2]; first_leaf] = [[0; 2]; first_leaf]
  for fork in reverse 0..fork_count {
    invariant subtrees.sum(subtree => subtree.weight) <= 256 << max_count_width
    invariant subtrees.size == fork + 1
    invariant every subtree in subtrees { is_node(subtree.root, fork, fork_count) }
    invariant every later in fork..fork_count {
      every child in children[later] { is_node(child, later + 1, fork_count) }
    }

    (left, right) = (subtrees[fork], subtrees[fork + 1])
    children[fork] = [left.root, right.root]
    weight = left.weight + right.weight
    subtrees.truncate(fork)
    subtrees.insert(subtrees.partition_point(other => other.weight >= weight), Subtree {
      root: fork,
      weight,
    })
  }

  CodeTree { children, fork_count }
}

// Returns the route to each byte.
pub fn CodeTree.routes(self) -> List<Route> {
  var routes = [Route { turns: 0, count: 0 }; first_leaf + 256]
  for fork in 0..@fork_count {
    for turn, child in @children[fork] {
      routes[child] = Route {
        turns: 2 * routes[fork].turns + u64(turn),
        count: routes[fork].count + 1,
      }
    }
  }

  copy routes[first_leaf..]
}
