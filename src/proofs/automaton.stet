part of automaton

// The root's path is empty, and every other is one byte longer than another.
spec fn is_tree(paths: [List<u8>]) -> Bool {
  0 < paths.size <= 65_536
    and paths[0].size == 0
    and are_distinct(paths)
    and every path in paths { has_parent(paths, path) }
}

spec fn has_parent(paths: [List<u8>], path: [u8]) -> Bool {
  opaque
  path.size == 0 or any parent in paths { parent == path[..path.size - 1] }
}

spec fn Tables.has_size(self, size: Int) -> Bool {
  @next.size == size and @fallback.size == size and @longest_match.size == size
}

// The node's entries are still the trie's.
spec fn Tables.is_bare(self, paths: [List<u8>], patterns: [List<u8>], node: Int) -> Bool {
  @has_size(paths.size)
    and 0 <= node < paths.size
    and is_bare_row(paths, node, @next[node])
    and is_marked(paths, patterns, node, @longest_match[node])
}

spec fn is_bare_row(paths: [List<u8>], node: Int, row: Row) -> Bool {
  opaque
  0 <= node < paths.size and every byte: u8 {
    if row[byte] == root {
      every path in paths { path != paths[node] + [byte] }
    } else {
      row[byte] < paths.size and paths[row[byte]] == paths[node] + [byte]
    }
  }
}

spec fn is_marked(paths: [List<u8>], patterns: [List<u8>], node: Int, mark: Int) -> Bool {
  opaque
  0 <= node < paths.size
    and (mark == node or (mark == root and every pattern in patterns { pattern != paths[node] }))
    and every pattern in patterns {
      any path in paths { path == pattern }
    }
}

// The node's entries are what the comments in `Tables` say.
spec fn Tables.is_linked(self, paths: [List<u8>], patterns: [List<u8>], node: Int) -> Bool {
  @has_size(paths.size)
    and 0 <= node < paths.size
    and is_full_row(paths, node, @next[node])
    and (paths[node].size == 0 or is_longest(paths, @fallback[node], paths[node][1..]))
    and has_matches_of(paths, patterns, @longest_match[node], paths[node])
}

spec fn is_full_row(paths: [List<u8>], node: Int, row: Row) -> Bool {
  opaque
  0 <= node < paths.size and every byte: u8 { is_longest(paths, row[byte], paths[node] + [byte]) }
}

// Why it's enough to remember a node: no path reaches further back into the text than its own does.
proof fn longest_after_byte(paths: [List<u8>], node: Int, text: [u8], byte: u8, next: Int) {
  require is_tree(paths) and is_longest(paths, node, text)
  require is_longest(paths, next, paths[node] + [byte])
  claim is_longest(paths, next, text + [byte])
}

proof fn longest_has_all_matches(
  paths: [List<u8>],
  patterns: [List<u8>],
  node: Int,
  text: [u8],
  matched: Int,
) {
  require is_longest(paths, node, text) and has_matches_of(paths, patterns, matched, paths[node])
  require every pattern in patterns {
    any path in paths { path == pattern }
  }

  claim has_matches_of(paths, patterns, matched, text)
}

proof fn inherited_row_is_right(
  paths: [List<u8>],
  node: Int,
  fallback: Int,
  own: Row,
  inherited: Row,
  row: Row,
) {
  require is_tree(paths) and 0 <= node < paths.size and paths[node].size > 0
  require is_longest(paths, fallback, paths[node][1..])
  require is_bare_row(paths, node, own) and is_full_row(paths, fallback, inherited)
  require every byte in 0..256 {
    row[byte] == if own[byte] == root { inherited[byte] } else { own[byte] }
  }

  claim is_full_row(paths, node, row)
}

proof fn match_is_right(
  paths: [List<u8>],
  patterns: [List<u8>],
  node: Int,
  fallback: Int,
  mark: Int,
  inherited: Int,
) {
  require 0 < node < paths.size and paths[node].size > 0 and is_marked(paths, patterns, node, mark)
  require is_longest(paths, fallback, paths[node][1..])
  require has_matches_of(paths, patterns, inherited, paths[fallback])
  claim has_matches_of(paths, patterns, if mark == root { inherited } else { mark }, paths[node])
}
