// A trie of byte patterns, from which automaton.stet makes its tables.

// A node stands for the bytes on the path to it.
pub type Node = u16
pub const root: Node = 0

// For each byte, the node that it leads to.
pub type Row = [Node; 256]

// A node's path is its parent's followed by `byte`, and has `depth` bytes.
pub data Origin { parent: Node, byte: u8, depth: Size }

pub type Trie {
  pub readonly children: List<Row>,  // with the root wherever there's no child
  pub readonly origins: List<Origin>,
  pub readonly paths: ProofOnly<List<List<u8>>>,
}
  claim 0 < @paths.size <= 65_536 and @children.size == @paths.size and @origins.size == @paths.size
  claim @paths[0].size == 0 and are_distinct(@paths)
  claim every node in 0..@paths.size { @origins[node].depth == @paths[node].size }

  // An edge adds its byte to the path.
  claim every node in 0..@paths.size {
    every byte in 0..256 {
      child = @children[node][byte]
      child == root or (child < @paths.size and @paths[child] == @paths[node] + [u8(byte)])
    }
  }

  // Every node but the root has an edge from its parent.
  claim every node in 1..@paths.size {
    origin = @origins[node]
    origin.parent < @paths.size and @children[origin.parent][origin.byte] == node
  }

pub spec fn are_distinct(paths: [List<u8>]) -> Bool {
  every a in 0..paths.size {
    every b in 0..paths.size { a == b or paths[a] != paths[b] }
  }
}

pub fn Trie.new() -> Trie {
  origin = Origin { parent: root, byte: 0, depth: 0 }
  Trie { children: [[root; 256]], origins: [origin], paths: proof_only([[]]) }
}

// Returns the node whose path is `pattern`.
pub fn Trie.add(edit self, pattern: [u8]) -> Node {
  claim result < @paths.size and @paths[result] == pattern
  claim (old @paths).is_prefix_of(@paths)

  var node = root
  for byte in pattern {
    if @children[node][byte] == root { @add_child(node, byte) }
    node = @children[node][byte]
  }

  node
}

fn Trie.add_child(edit self, parent: Node, byte: u8) {
  proved require parent < @paths.size and @children[parent][byte] == root
  claim @children[parent][byte] != root and (old @paths).is_prefix_of(@paths)

  @children[parent][byte] = u16(@children.size)
  @children.push([root; 256])
  @origins.push(Origin { parent, byte, depth: @origins[parent].depth + 1 })
  @paths = proof_only(@paths + [@paths[parent] + [byte]])
}

pub fn Trie.into_parts(take self) -> (List<Row>, List<Origin>) {
  claim result.0 == old @children and result.1 == old @origins

  (take @children, take @origins)
}
