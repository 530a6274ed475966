// An Aho-Corasick matcher, which finds many byte patterns in one pass over a file. A `Scan` carries
// its state from each piece of the file to the next, so it doesn't matter where the file is cut.
part proofs/matcher

import ./automaton { Automaton, ends_in, has_matches_of, is_longest }
import ./trie { Node, root }

// The most bytes that a matcher's patterns may add up to. Its table then takes 32 MiB.
pub const max_total_bytes = 65_535

// How many of a pattern's offsets are kept. The rest are only counted.
pub const max_offsets = 10

// How often something occurs, and the lowest `max_offsets` of its offsets, in order.
pub data Occurrences { count: Int = 0, offsets: List<Int> = [] }

// What a search has to find: every offset at which the pattern is, even where two overlap.
pub spec fn offsets_of(pattern: [u8], file: [u8]) -> [Int] {
  range_list(0, file.size).filter(at => appears_at(file, pattern, at))
}

pub spec fn Occurrences.sums_up(self, all: [Int]) -> Bool {
  @count == all.size and @offsets == lowest(all)
}

pub spec fn lowest(offsets: [Int]) -> [Int] { offsets[..min(offsets.size, max_offsets)] }

pub type Matcher {
  automaton: Automaton,
  pattern_sizes: List<Size>,
  pub readonly patterns: ProofOnly<List<List<u8>>>,
}
  claim @patterns == @automaton.patterns and @pattern_sizes.size == @patterns.size
  claim every index, pattern in @patterns { 0 < pattern.size == @pattern_sizes[index] }

pub fn Matcher.new(patterns: [List<u8>]) -> Matcher {
  require patterns.all(pattern => not pattern.is_empty())
  require patterns.sum(pattern => pattern.size) <= max_total_bytes
  claim result.patterns == patterns

  Matcher {
    automaton: Automaton(patterns),
    pattern_sizes: patterns.map(pattern => pattern.size),
    patterns: proof_only(patterns),
  }
}

// One pass of one matcher over one file.
pub type Scan {
  node: Node = root,
  position: Size = 0,
  // Where each pattern ended as the longest match. The shorter ones that end there too are left to
  // `occurrences`, so that a byte takes constant time however a sender makes the matches pile up.
  ends: Map<Node, Occurrences> = Map(),
  // The longest match at each position so far, starting with 0.
  matches: ProofOnly<List<Node>> = proof_only([root]),
  // All that has been fed, with the pieces joined.
  pub readonly bytes: ProofOnly<List<u8>> = proof_only([]),
}

// The scan is what this matcher makes of `scan.bytes`.
pub spec fn Matcher.has_made(self, scan: Scan) -> Bool {
  opaque
  scan.position == scan.bytes.size
    and is_longest(@automaton.paths, scan.node, scan.bytes)
    and are_matches_in(@automaton, scan.matches, scan.bytes)
    and are_ends_of(scan.ends, scan.matches)
}

pub fn Matcher.start(self) -> Scan {
  claim @has_made(result) and result.bytes.size == 0

  Scan {}
}

// Scans the file's next piece.
pub fn Matcher.feed(self, edit scan: Scan, piece: [u8]) {
  proved require @has_made(scan)
  claim @has_made(scan) and scan.bytes == old scan.bytes + piece
  claim scan.bytes.size <= 1 << 56

  for byte in piece { @step(edit scan, byte) }
}

fn Matcher.step(self, edit scan: Scan, byte: u8) {
  proved require @has_made(scan)
  claim @has_made(scan) and scan.bytes == old scan.bytes + [byte]

  proof automaton.follows_byte(@automaton, scan.node, scan.bytes, byte)
  scan.node = @automaton.next(scan.node, byte)
  scan.position += 1
  matched = @automaton.longest_match(scan.node)
  if matched != root { note_end(edit scan.ends, matched, scan.position) }

  proof automaton.matches_after(@automaton, scan.node, scan.bytes + [byte])
  scan.bytes = proof_only(scan.bytes + [byte])
  scan.matches = proof_only(scan.matches + [matched])
}

inline fn note_end(edit all_ends: Map<Node, Occurrences>, matched: Node, position: Int) {
  claim is_noted(old all_ends, all_ends, matched, position)

  edit ends = all_ends.get_or_insert(matched, Occurrences {})
  ends.count += 1
  if ends.offsets.size < max_offsets { ends.offsets.push(position) }
}

// Returns where each pattern starts in what has been scanned, in the order they were given.
pub fn Matcher.occurrences(self, scan: Scan) -> List<Occurrences> {
  proved require @has_made(scan)

  // Each pattern is found at just its true offsets, wherever the bytes were cut into pieces.
  claim result.size == @patterns.size
  claim every index, found in result { found.sums_up(offsets_of(@patterns[index], scan.bytes)) }

  totals = @total_ends(scan)
  var all = List<Occurrences>()
  for index, node in @automaton.pattern_nodes {
    invariant all.size == index

    proof ends_give_starts(@patterns[index], scan.bytes)
    spec all_ends = ends_of(@patterns[index], scan.bytes)
    all.push(starts_of(totals, node, @pattern_sizes[index], proof_only(all_ends)))
  }

  all
}

fn starts_of(
  totals: Map<Node, Occurrences>,
  node: Node,
  size: Size,
  all_ends: ProofOnly<List<Int>>,
) -> Occurrences {
  claim if entry(totals, node).sums_up(all_ends) { result.sums_up(all_ends.map(end => end - size)) }

  ends = totals.get(node) else return Occurrences {}
  Occurrences { count: ends.count, offsets: ends.offsets.map(end => end - size) }
}

// Returns where each pattern ended, as the longest match or not.
fn Matcher.total_ends(self, scan: Scan) -> Map<Node, Occurrences> {
  proved require @has_made(scan)
  claim every index, node in @automaton.pattern_nodes {
    entry(result, node).sums_up(ends_of(@patterns[index], scan.bytes))
  }

  var totals = Map<Node, Occurrences>()
  spec var done = List<Node>()
  proof none_totaled(@automaton, totals, scan.matches)
  for longest, ends in scan.ends {
    invariant every node: Node {
      done.has(node) == (scan.ends.has(node) and not _rest.has(node))
    }

    // Each total sums up the positions whose longest match is done, and ends with its pattern.
    invariant are_totals(@automaton, totals, scan.matches, done)

    spec before = totals
    proof is_a_match(@automaton, scan.ends, scan.matches, scan.bytes, longest)
    @add_to_totals(edit totals, longest, ends)
    proof one_more_totaled(@automaton, before, totals, scan.matches, done, longest, ends)
    spec done = done + [longest]
  }

  proof all_totaled(@automaton, totals, scan.ends, scan.matches, scan.bytes, done)
  totals
}

// Adds `ends` to the total of each pattern that `longest` ends with.
fn Matcher.add_to_totals(
  self,
  edit totals: Map<Node, Occurrences>,
  longest: Node,
  ends: Occurrences,
) {
  proved require longest < @automaton.paths.size
  claim is_added(@automaton, old totals, totals, longest, ends)

  spec paths = @automaton.paths
  var node = longest
  while node != root {
    invariant every other in @automaton.pattern_nodes {
      if ends_in(paths[longest], paths[other]) and not ends_in(paths[node], paths[other]) {
        is_merge(entry(totals, other), entry(old totals, other), ends)
      } else {
        entry(totals, other) == entry(old totals, other)
      }
    }

    merge_at(edit totals, node, ends)
    shorter = @automaton.shorter_match(node)
    proof skips_no_pattern(@automaton, longest, node, shorter)
    node = shorter
  }
}

fn merge_at(edit totals: Map<Node, Occurrences>, node: Node, ends: Occurrences) {
  claim is_merge(entry(totals, node), entry(old totals, node), ends)
  claim every other: Node {
    other == node or entry(totals, other) == entry(old totals, other)
  }

  totals.get_or_insert(node, Occurrences {}).merge(ends)
}

fn Occurrences.merge(edit self, other: Occurrences) {
  claim is_merge(self, old self, other)

  @count += other.count
  @offsets.extend(other.offsets)
  @offsets.sort()
  proof sorting_interleaves(@offsets, old @offsets, other.offsets)
  @offsets.truncate(max_offsets)
}
