part of automaton

// The root's path is empty, and every other is one byte longer than another.
spec fn is_tree(paths: [List<u8>]) -> Bool {
  0 < paths.size <= 65_536
    and paths[0].size == 0
    and are_distinct(paths)
    and every path in paths { has_parent(paths, path) }
}

spec fn has_parent(paths: [List<u8>], path: [u8]) -> Bool {
  opaque
  path.size == 0 or any parent in paths { parent == path[..path.size - 1] }
}

spec fn Tables.has_size(self, size: Int) -> Bool {
  @next.size == size and @fallback.size == size and @longest_match.size == size
}

// The node's entries are still the trie's.
spec fn Tables.is_bare(self, paths: [List<u8>], patterns: [List<u8>], node: Int) -> Bool {
  @has_size(paths.size)
    and 0 <= node < paths.size
    and is_bare_row(paths, node, @next[node])
    and is_marked(paths, patterns, node, @longest_match[node])
}

spec fn is_bare_row(paths: [List<u8>], node: Int, row: Row) -> Bool {
  opaque
  0 <= node < paths.size and every byte: u8 {
    if row[byte] == root {
      every path in paths { path != paths[node] + [byte] }
    } else {
      row[byte] < paths.size and paths[row[byte]] == paths[node] + [byte]
    }
  }
}

spec fn is_marked(paths: [List<u8>], patterns: [List<u8>], node: Int, mark: Int) -> Bool {
  opaque
  0 <= node < paths.size
    and (mark == node or (mark == root and every pattern in patterns { pattern != paths[node] }))
    and every pattern in patterns {
      any path in paths { path == pattern }
    }
}

// The node's entries are what the comments in `Tables` say.
spec fn Tables.is_linked(self, paths: [List<u8>], patterns: [List<u8>], node: Int) -> Bool {
  @has_size(paths.size)
    and 0 <= node < paths.size
    and is_full_row(paths, node, @next[node])
    and (paths[node].size == 0 or is_longest(paths, @fallback[node], paths[node][1..]))
    and has_matches_of(paths, patterns, @longest_match[node], paths[node])
}

spec fn is_full_row(paths: [List<u8>], node: Int, row: Row) -> Bool {
  opaque
  0 <= node < paths.size and every byte: u8 { is_longest(paths, row[byte], paths[node] + [byte]) }
}

// Of two endings of a text, the longer ends in the shorter.
pub proof fn endings_nest(text: [u8], long: [u8], short: [u8]) {
  require ends_in(text, long)
  claim ends_in(long, short) == (ends_in(text, short) and short.size <= long.size)
}

proof fn ending_after_byte(text: [u8], byte: u8, tail: [u8]) {
  require tail.size > 0
  claim ends_in(text + [byte], tail)
    == (tail[tail.size - 1] == byte and ends_in(text, tail[..tail.size - 1]))
}

pub proof fn ending_is_whole_or_shorter(text: [u8], tail: [u8]) {
  require text.size > 0
  claim ends_in(text, tail) == (tail == text or ends_in(text[1..], tail))
}

// Why it's enough to remember a node: no path reaches further back into the text than its own does.
proof fn longest_after_byte(paths: [List<u8>], node: Int, text: [u8], byte: u8, next: Int) {
  require is_tree(paths) and is_longest(paths, node, text)
  require is_longest(paths, next, paths[node] + [byte])
  claim is_longest(paths, next, text + [byte])

  prove ends_in(text + [byte], paths[node] + [byte])

  endings_nest(text + [byte], paths[node] + [byte], paths[next])
  prove every path in paths {
    if ends_in(text + [byte], path) { ends_in(paths[node] + [byte], path) }
  } by {
    endings_nest(text + [byte], paths[node] + [byte], path)
    if path.size > 0 {
      ending_after_byte(text, byte, path)
      prove has_parent(paths, path)
      prove any parent in paths { parent == path[..path.size - 1] }
      prove path.size - 1 <= paths[node].size
    }
  }
}

proof fn longest_has_all_matches(
  paths: [List<u8>],
  patterns: [List<u8>],
  node: Int,
  text: [u8],
  matched: Int,
) {
  require is_longest(paths, node, text) and has_matches_of(paths, patterns, matched, paths[node])
  require every pattern in patterns {
    any path in paths { path == pattern }
  }

  claim has_matches_of(paths, patterns, matched, text)

  endings_nest(text, paths[node], paths[matched])
  prove every pattern in patterns { ends_in(text, pattern) == ends_in(paths[node], pattern) } by {
    endings_nest(text, paths[node], pattern)
  }
}

proof fn trie_is_tree(built: Trie) {
  claim is_tree(built.paths)

  prove every node, path in built.paths { has_parent(built.paths, path) } by {
    if node > 0 {
      trie.extends_parent(built, node)
      prove built.paths[built.origins[node].parent] == path[..path.size - 1]
    }
  }
}

proof fn starts_bare(built: Trie, tables: Tables, patterns: [List<u8>], pattern_nodes: [Node]) {
  require are_nodes_of(built.paths, patterns, pattern_nodes)
  require tables.has_size(built.paths.size) and tables.next == built.children
  require every node, marked in tables.longest_match { marked == root or marked == node }
  require every node in pattern_nodes { tables.longest_match.get(node) == node }
  claim every node in 0..built.paths.size { tables.is_bare(built.paths, patterns, node) } by {
    row_starts_bare(built, u16(node))
    prove every index, pattern in patterns { built.paths[pattern_nodes[index]] == pattern }
    prove every index, pattern in patterns {
      if pattern == built.paths[node] { pattern_nodes[index] == node }
    }

    prove is_marked(built.paths, patterns, node, tables.longest_match[node])
  }
}

proof fn row_starts_bare(built: Trie, node: Node) {
  require node < built.paths.size
  claim is_bare_row(built.paths, node, built.children[node])

  prove every byte: u8 {
    if built.children[node][byte] == root {
      every path in built.paths { path != built.paths[node] + [byte] }
    }
  } by {
    trie.no_edge_no_path(built, node, byte)
  }
}

proof fn root_is_linked(tables: Tables, paths: [List<u8>], patterns: [List<u8>]) {
  require is_tree(paths) and tables.is_bare(paths, patterns, root)
  claim tables.is_linked(paths, patterns, root)

  prove every byte: u8 { is_longest(paths, tables.next[0][byte], paths[0] + [byte]) } by {
    prove every path in paths {
      if ends_in(paths[0] + [byte], path) { path.size == 0 or path == paths[0] + [byte] }
    }
  }
}

proof fn inherited_row_is_right(
  paths: [List<u8>],
  node: Int,
  fallback: Int,
  own: Row,
  inherited: Row,
  row: Row,
) {
  require is_tree(paths) and 0 <= node < paths.size and paths[node].size > 0
  require is_longest(paths, fallback, paths[node][1..])
  require is_bare_row(paths, node, own) and is_full_row(paths, fallback, inherited)
  require every byte in 0..256 {
    row[byte] == if own[byte] == root { inherited[byte] } else { own[byte] }
  }

  claim is_full_row(paths, node, row)

  prove every byte: u8 { is_longest(paths, row[byte], paths[node] + [byte]) } by {
    spec text = paths[node] + [byte]
    if own[byte] == root {
      longest_after_byte(paths, fallback, paths[node][1..], byte, inherited[byte])
      prove text[1..] == paths[node][1..] + [byte]
      prove every path in paths { ends_in(text, path) == ends_in(text[1..], path) } by {
        ending_is_whole_or_shorter(text, path)
      }
    } else {
      prove row[byte] < paths.size and paths[row[byte]] == text
    }
  }
}

proof fn match_is_right(
  paths: [List<u8>],
  patterns: [List<u8>],
  node: Int,
  fallback: Int,
  mark: Int,
  inherited: Int,
) {
  require 0 < node < paths.size and paths[node].size > 0 and is_marked(paths, patterns, node, mark)
  require is_longest(paths, fallback, paths[node][1..])
  require has_matches_of(paths, patterns, inherited, paths[fallback])
  claim has_matches_of(paths, patterns, if mark == root { inherited } else { mark }, paths[node])

  if mark == root {
    longest_has_all_matches(paths, patterns, fallback, paths[node][1..], inherited)
    ending_is_whole_or_shorter(paths[node], paths[inherited])
    prove every pattern in patterns {
      ends_in(paths[node], pattern) == ends_in(paths[node][1..], pattern)
    } by {
      ending_is_whole_or_shorter(paths[node], pattern)
    }
  }
}
