// The tables of an Aho-Corasick matcher. After any text, it's at the node with the longest path
// that the text ends with, and from there it can list the patterns that end at that point.
part proofs/automaton

import ./trie { Node, Origin, Row, Trie, are_distinct, root }

pub type Automaton {
  tables: Tables,
  pub readonly pattern_nodes: List<Node>,
  pub readonly patterns: ProofOnly<List<List<u8>>>,
  pub readonly paths: ProofOnly<List<List<u8>>>,
}
  claim is_tree(@paths) and @tables.has_size(@paths.size)
  claim every node in 0..@paths.size { @tables.is_linked(@paths, @patterns, node) }
  claim are_nodes_of(@paths, @patterns, @pattern_nodes)

data Tables {
  // For each node and byte, the longest path that the input ends with after that byte.
  next: List<Row>,
  // For each node, the longest other path that its own ends with.
  fallback: List<Node>,
  // For each node, the longest whole pattern that its path ends with, or else the root.
  longest_match: List<Node>,
}

pub spec fn ends_in(text: [u8], tail: [u8]) -> Bool {
  appears_at(text, tail, text.size - tail.size)
}

// `node` has the longest path that `text` ends with.
pub spec fn is_longest(paths: [List<u8>], node: Int, text: [u8]) -> Bool {
  0 <= node < paths.size
    and ends_in(text, paths[node])
    and every path in paths { not ends_in(text, path) or path.size <= paths[node].size }
}

// `text` ends with `node`'s path, and with no pattern that the path doesn't end with too.
pub spec fn has_matches_of(paths: [List<u8>], patterns: [List<u8>], node: Int, text: [u8]) -> Bool {
  0 <= node < paths.size
    and ends_in(text, paths[node])
    and every pattern in patterns { ends_in(text, pattern) == ends_in(paths[node], pattern) }
}

pub spec fn are_nodes_of(paths: [List<u8>], patterns: [List<u8>], nodes: [Node]) -> Bool {
  nodes.size == patterns.size
    and every index, node in nodes { root < node < paths.size and paths[node] == patterns[index] }
}

pub fn Automaton.new(patterns: [List<u8>]) -> Automaton {
  require every pattern in patterns { pattern.size > 0 }
  claim result.patterns == patterns

  var built = Trie(), pattern_nodes = List<Node>()
  for pattern in patterns { pattern_nodes.push(built.add(pattern)) }

  paths = built.paths
  tables = link_all(built, pattern_nodes, proof_only(patterns))
  Automaton { tables, pattern_nodes, patterns: proof_only(patterns), paths }
}

// Going by depth means that a node's parent and fallback, which are shallower, are linked before
// the node is.
fn link_all(
  take built: Trie,
  pattern_nodes: [Node],
  patterns: ProofOnly<List<List<u8>>>,
) -> Tables {
  proved require are_nodes_of(built.paths, patterns, pattern_nodes)
  claim result.has_size((old built).paths.size)
  claim every node in 0..(old built).paths.size {
    result.is_linked((old built).paths, patterns, node)
  }

  paths = built.paths
  (children, origins) = built.into_parts()
  var tables = Tables {
    next: children,
    fallback: List.filled(origins.size, root),
    longest_match: mark(pattern_nodes, origins.size),
  }

  order = by_depth(origins)
  for at, node in order {
    invariant every done in 0..at { tables.is_linked(paths, patterns, order[done]) }
    invariant every left in at..order.size { tables.is_bare(paths, patterns, order[left]) }

    if node != root { tables.link(node, origins[node], paths, patterns) }
  }

  tables
}

fn mark(nodes: [Node], count: Size) -> List<Node> {
  claim result.size == count
  claim every node, marked in result { marked == root or marked == node }
  claim every node in nodes { node < count and result[node] == node }

  var marks = List.filled(count, root)
  for node in nodes { marks[node] = node }

  marks
}

fn by_depth(origins: [Origin]) -> List<Node> {
  claim origins.size <= 65_536
  claim every node in result { node < origins.size }
  claim every node in 0..origins.size { result.has(u16(node)) }
  claim every later in 0..result.size {
    every earlier in 0..later {
      result[earlier] != result[later]
        and origins[result[earlier]].depth <= origins[result[later]].depth
    }
  }

  var nodes = List.filled_by(origins.size, node => u16(node))
  nodes.sort_by_int(node => origins[node].depth)
  nodes
}

// Gives a node its fallback, and that one's edges wherever the trie has none.
fn Tables.link(
  edit self,
  node: Node,
  origin: Origin,
  paths: ProofOnly<List<List<u8>>>,
  patterns: ProofOnly<List<List<u8>>>,
) {
  proved require is_tree(paths) and @has_size(paths.size) and node < paths.size
  proved require origin.parent < paths.size and paths[node] == paths[origin.parent] + [origin.byte]
  proved require @is_bare(paths, patterns, node)
  proved require every other in 0..paths.size {
    if paths[other].size < paths[node].size { @is_linked(paths, patterns, other) }
  }

  claim @has_size(paths.size) and @is_linked(paths, patterns, node)
  claim @next == (old @next).with_item_at(node, @next[node])
  claim @fallback == (old @fallback).with_item_at(node, @fallback[node])
  claim @longest_match == (old @longest_match).with_item_at(node, @longest_match[node])

  Origin { parent, byte, depth: _ } = origin
  fallback = if parent == root { root } else { @next[@fallback[parent]][byte] }
  prove is_longest(paths, fallback, paths[node][1..]) by {
    if parent != root {
      longest_after_byte(paths, @fallback[parent], paths[parent][1..], byte, fallback)
    }
  }

  row = inherit(@next[node], @next[fallback])
  proof inherited_row_is_right(paths, node, fallback, @next[node], @next[fallback], row)
  proof match_is_right(
    paths,
    patterns,
    node,
    fallback,
    @longest_match[node],
    @longest_match[fallback],
  )
  @next[node] = row
  @fallback[node] = fallback
  if @longest_match[node] == root { @longest_match[node] = @longest_match[fallback] }
}

fn inherit(own: Row, inherited: Row) -> Row {
  claim every byte in 0..256 {
    result[byte] == if own[byte] == root { inherited[byte] } else { own[byte] }
  }

  var row = own
  for byte in 0..256 {
    if row[byte] == root { row[byte] = inherited[byte] }
  }

  row
}

pub inline fn Automaton.next(self, node: Node, byte: u8) -> Node { @tables.next[node][byte] }

// Returns the longest pattern that `node`'s path ends with, or else the root.
pub inline fn Automaton.longest_match(self, node: Node) -> Node { @tables.longest_match[node] }

// Returns the longest pattern that `node`'s path ends with, other than the whole of it.
pub fn Automaton.shorter_match(self, node: Node) -> Node {
  require root < node < @tables.fallback.size
  claim has_matches_of(@paths, @patterns, result, @paths[node][1..])

  fallback = @tables.fallback[node]
  proof matches_after(self, fallback, @paths[node][1..])
  @longest_match(fallback)
}

// Each byte keeps it at the longest path that the text ends with.
pub proof fn follows_byte(automaton: Automaton, node: Node, text: [u8], byte: u8) {
  require is_longest(automaton.paths, node, text)
  claim is_longest(automaton.paths, automaton.next(node, byte), text + [byte])

  longest_after_byte(automaton.paths, node, text, byte, automaton.next(node, byte))
}

// And that node's longest match ends with every pattern that the text does.
pub proof fn matches_after(automaton: Automaton, node: Node, text: [u8]) {
  require is_longest(automaton.paths, node, text)
  claim has_matches_of(automaton.paths, automaton.patterns, automaton.longest_match(node), text)

  longest_has_all_matches(
    automaton.paths,
    automaton.patterns,
    node,
    text,
    automaton.longest_match(node),
  )
}
