part of matcher

spec fn entry(ends: Map<Node, Occurrences>, node: Node) -> Occurrences {
  ends.get(node) else Occurrences {}
}

// The positions at which the longest match was one of `nodes`.
spec fn positions(matches: [Node], nodes: [Node]) -> [Int] {
  claim every position in result { 0 <= position < matches.size }
  claim is_rising(result)

  last = matches.last() else return []
  earlier = positions(matches[..matches.size - 1], nodes)
  if nodes.has(last) { earlier + [matches.size - 1] } else { earlier }
}

spec fn is_rising(offsets: [Int]) -> Bool {
  every later in 0..offsets.size {
    every earlier in 0..later { offsets[earlier] <= offsets[later] }
  }
}

// Scanning

spec fn are_matches_in(tables: Automaton, matches: [Node], bytes: [u8]) -> Bool {
  matches.size == bytes.size + 1 and every end, node in matches {
    has_matches_of(tables.paths, tables.patterns, node, bytes[..end])
  }
}

spec fn are_ends_of(ends: Map<Node, Occurrences>, matches: [Node]) -> Bool {
  every node: Node {
    ends.has(node) == (node != root and matches.has(node))
      and (node == root or entry(ends, node).sums_up(positions(matches, [node])))
  }
}

spec fn is_noted(
  before: Map<Node, Occurrences>,
  after: Map<Node, Occurrences>,
  node: Node,
  position: Int,
) -> Bool {
  was = entry(before, node)
  after.get(node) is some(now)
    and now.count == was.count + 1
    and now.offsets
      == (if was.offsets.size < max_offsets { was.offsets + [position] } else { was.offsets })
    and every other: Node { other == node or after.get(other) == before.get(other) }
}

// Merging two lists of offsets

spec fn interleaved(a: [Int], b: [Int]) -> [Int] {
  decreases a.size + b.size
  claim result.size == a.size + b.size

  last_a = a.last() else return b
  last_b = b.last() else return a
  if last_a > last_b {
    interleaved(a[..a.size - 1], b) + [last_a]
  } else {
    interleaved(a, b[..b.size - 1]) + [last_b]
  }
}

spec fn is_merge(total: Occurrences, a: Occurrences, b: Occurrences) -> Bool {
  opaque
  total.count == a.count + b.count
    and (not (is_rising(a.offsets) and is_rising(b.offsets))
      or total.offsets == lowest(interleaved(a.offsets, b.offsets)))
}

proof fn interleaving_sorts(a: [Int], b: [Int]) {
  require is_rising(a) and is_rising(b)
  decreases a.size + b.size
  claim is_permutation(interleaved(a, b), a + b) and is_rising(interleaved(a, b))

  if a.size > 0 and b.size > 0 {
    if a[a.size - 1] > b[b.size - 1] {
      interleaving_sorts(a[..a.size - 1], b)
    } else {
      interleaving_sorts(a, b[..b.size - 1])
    }
  }
}

proof fn sorting_interleaves(sorted: [Int], a: [Int], b: [Int]) {
  require is_permutation(sorted, a + b) and sorted.sorted((x, y) => x < y)
  claim if is_rising(a) and is_rising(b) { sorted == interleaved(a, b) }

  if is_rising(a) and is_rising(b) { interleaving_sorts(a, b) }
}

proof fn highest_goes_last(a: [Int], b: [Int], highest: Int) {
  require every offset in a { offset < highest }
  require every offset in b { offset < highest }
  claim interleaved(a + [highest], b) == interleaved(a, b) + [highest]
  claim interleaved(a, b + [highest]) == interleaved(a, b) + [highest]
}

// An offset that isn't among the lowest of its own list can't be among the lowest of both.
proof fn lowest_are_enough(matches: [Node], nodes: [Node], node: Node) {
  require not nodes.has(node)
  decreases matches.size

  spec a = positions(matches, nodes)
  spec b = positions(matches, [node])
  spec both = positions(matches, nodes + [node])
  claim both.size == a.size + b.size
  claim lowest(both) == lowest(interleaved(lowest(a), lowest(b)))

  if matches.last() is some(last) {
    spec at = matches.size - 1
    spec earlier_a = positions(matches[..at], nodes)
    spec earlier_b = positions(matches[..at], [node])
    lowest_are_enough(matches[..at], nodes, node)

    // The new offset is higher than any so far, so it comes last in whichever list gets it.
    highest_goes_last(lowest(earlier_a), lowest(earlier_b), at)
    lowest_after(earlier_a, at)
    lowest_after(earlier_b, at)
  }
}

proof fn lowest_after(offsets: [Int], next: Int) {
  claim lowest(offsets + [next])
    == if offsets.size < max_offsets { lowest(offsets) + [next] } else { lowest(offsets) }
}

// Totaling

// Those of `nodes` whose paths end with the path of `pattern`.
spec fn ending_with(paths: [List<u8>], nodes: [Node], pattern: Node) -> [Node] {
  nodes.filter(
    node => node < paths.size and pattern < paths.size and ends_in(paths[node], paths[pattern])
  )
}

spec fn are_totals(
  tables: Automaton,
  totals: Map<Node, Occurrences>,
  matches: [Node],
  done: [Node],
) -> Bool {
  opaque
  every pattern in tables.pattern_nodes {
    entry(totals, pattern).sums_up(positions(matches, ending_with(tables.paths, done, pattern)))
  }
}

spec fn is_added(
  tables: Automaton,
  before: Map<Node, Occurrences>,
  after: Map<Node, Occurrences>,
  longest: Node,
  ends: Occurrences,
) -> Bool {
  longest < tables.paths.size and every pattern in tables.pattern_nodes {
    if ends_in(tables.paths[longest], tables.paths[pattern]) {
      is_merge(entry(after, pattern), entry(before, pattern), ends)
    } else {
      entry(after, pattern) == entry(before, pattern)
    }
  }
}

proof fn skips_no_pattern(tables: Automaton, longest: Node, node: Node, shorter: Node) {
  spec paths = tables.paths

  require longest < paths.size and root < node < paths.size and ends_in(paths[longest], paths[node])
  require paths[node].size > 0 and has_matches_of(paths, tables.patterns, shorter, paths[node][1..])

  claim ends_in(paths[longest], paths[shorter])
  claim ends_in(paths[node], paths[node]) and not ends_in(paths[shorter], paths[node])
  claim every index, other in tables.pattern_nodes {
    other == node or ends_in(paths[shorter], paths[other]) == ends_in(paths[node], paths[other])
  } by {
    prove paths[other] == tables.patterns[index]
  }
}

proof fn is_a_match(
  tables: Automaton,
  ends: Map<Node, Occurrences>,
  matches: [Node],
  bytes: [u8],
  node: Node,
) {
  require are_matches_in(tables, matches, bytes) and are_ends_of(ends, matches) and ends.has(node)
  claim node < tables.paths.size and entry(ends, node).sums_up(positions(matches, [node]))
}

proof fn none_totaled(tables: Automaton, totals: Map<Node, Occurrences>, matches: [Node]) {
  require totals.size == 0
  claim are_totals(tables, totals, matches, [])
}

proof fn one_more_totaled(
  tables: Automaton,
  before: Map<Node, Occurrences>,
  after: Map<Node, Occurrences>,
  matches: [Node],
  done: [Node],
  longest: Node,
  ends: Occurrences,
) {
  require are_totals(tables, before, matches, done) and not done.has(longest)
  require ends.sums_up(positions(matches, [longest]))
    and is_added(tables, before, after, longest, ends)
  claim are_totals(tables, after, matches, done + [longest])

  prove every pattern in tables.pattern_nodes {
    entry(after, pattern)
      .sums_up(positions(matches, ending_with(tables.paths, done + [longest], pattern)))
  } by {
    spec nodes = ending_with(tables.paths, done, pattern)
    if ends_in(tables.paths[longest], tables.paths[pattern]) {
      merge_sums_up(entry(after, pattern), entry(before, pattern), ends, matches, nodes, longest)
    }
  }
}

proof fn merge_sums_up(
  total: Occurrences,
  a: Occurrences,
  b: Occurrences,
  matches: [Node],
  nodes: [Node],
  node: Node,
) {
  require is_merge(total, a, b) and not nodes.has(node)
  require a.sums_up(positions(matches, nodes)) and b.sums_up(positions(matches, [node]))
  claim total.sums_up(positions(matches, nodes + [node]))

  lowest_are_enough(matches, nodes, node)
}

// The positions at which the pattern ends.
spec fn ends_of(pattern: [u8], file: [u8]) -> [Int] { ends_before(pattern, file, file.size + 1) }

spec fn ends_before(pattern: [u8], file: [u8], limit: Int) -> [Int] {
  decreases limit

  if limit <= 0 { return [] }
  earlier = ends_before(pattern, file, limit - 1)
  if appears_at(file, pattern, limit - 1 - pattern.size) { earlier + [limit - 1] } else { earlier }
}

proof fn all_totaled(
  tables: Automaton,
  totals: Map<Node, Occurrences>,
  ends: Map<Node, Occurrences>,
  matches: [Node],
  bytes: [u8],
  done: [Node],
) {
  require are_matches_in(tables, matches, bytes) and are_ends_of(ends, matches)
  require are_totals(tables, totals, matches, done)
  require every node: Node { done.has(node) == ends.has(node) }
  claim every index, node in tables.pattern_nodes {
    entry(totals, node).sums_up(ends_of(tables.patterns[index], bytes))
  } by {
    spec pattern = tables.patterns[index]
    spec nodes = ending_with(tables.paths, done, node)

    // The nodes that end with the pattern are matched just where it appears.
    prove every end, matched in matches {
      nodes.has(matched) == appears_at(bytes, pattern, end - pattern.size)
    } by {
      prove done.has(matched) == (matched != root)
    }

    positions_are_ends(matches, nodes, pattern, bytes)
  }
}

proof fn positions_are_ends(matches: [Node], nodes: [Node], pattern: [u8], file: [u8]) {
  require every end, matched in matches {
    nodes.has(matched) == appears_at(file, pattern, end - pattern.size)
  }

  decreases matches.size
  claim positions(matches, nodes) == ends_before(pattern, file, matches.size)

  if matches.size > 0 {
    positions_are_ends(matches[..matches.size - 1], nodes, pattern, file)
  }
}

proof fn ends_give_starts(pattern: [u8], file: [u8]) {
  require pattern.size > 0
  claim ends_of(pattern, file).map(end => end - pattern.size) == offsets_of(pattern, file)

  starts_before(pattern, file, file.size + pattern.size)
  prove every limit in file.size + 1..=file.size + pattern.size {
    ends_before(pattern, file, limit) == ends_of(pattern, file)
  }
}

proof fn starts_before(pattern: [u8], file: [u8], limit: Int) {
  decreases limit
  claim ends_before(pattern, file, limit).map(end => end - pattern.size)
    == range_list(0, limit - pattern.size).filter(at => appears_at(file, pattern, at))

  if limit > 0 { starts_before(pattern, file, limit - 1) }
}
