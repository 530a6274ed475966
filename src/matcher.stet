// An Aho-Corasick matcher, which finds many byte patterns in one pass over a file. A `Scan` carries
// its state from each piece of the file to the next, so it doesn't matter where the file is cut.
import ./automaton { Automaton }
import ./trie { Node, root }

// The most bytes that a matcher's patterns may add up to. Its table then takes 32 MiB.
pub const max_total_bytes = 65_535

// How many of a pattern's offsets are kept. The rest are only counted.
pub const max_offsets = 10

pub type Matcher { automaton: Automaton, pattern_sizes: List<Size> }

pub fn Matcher.new(patterns: [List<u8>]) -> Matcher {
  require patterns.all(pattern => not pattern.is_empty())
  require patterns.sum(pattern => pattern.size) <= max_total_bytes

  Matcher { automaton: Automaton(patterns), pattern_sizes: patterns.map(pattern => pattern.size) }
}

// How often something occurs, and the lowest `max_offsets` of its offsets, in order.
pub data Occurrences { count: Int = 0, offsets: List<Int> = [] }

// One pass over one file. Use it with a single matcher.
pub type Scan {
  node: Node = root,
  position: Int = 0,
  // Where each pattern ended as the longest match. The shorter ones that end there too are left to
  // `occurrences`, so that a byte takes constant time however a sender makes the matches pile up.
  ends: Map<Node, Occurrences> = Map(),
}

pub fn Scan.new() -> Scan { Scan {} }

// Scans the file's next piece.
pub fn Matcher.feed(self, edit scan: Scan, piece: [u8]) {
  claim identical(scan, @after_bytes(old scan, piece))

  for byte in piece { @step(edit scan, byte) }
}

// Feeding two pieces leaves a scan just as feeding them joined would. It holds from any scan, and
// so for any number of cuts.
pub proof fn cuts_change_nothing(matcher: Matcher, scan: Scan, first: [u8], second: [u8]) {
  claim identical(
    matcher.after_bytes(matcher.after_bytes(scan, first), second),
    matcher.after_bytes(scan, first + second),
  )
}

pub spec fn Matcher.after_bytes(self, scan: Scan, bytes: [u8]) -> Scan {
  last = bytes.last() else return scan
  @after_byte(@after_bytes(scan, bytes[..bytes.size - 1]), last)
}

fn Matcher.after_byte(self, scan: Scan, byte: u8) -> Scan {
  var next = copy scan
  @step(edit next, byte)
  next
}

fn Matcher.step(self, edit scan: Scan, byte: u8) {
  scan.node = @automaton.next(scan.node, byte)
  scan.position += 1
  matched = @automaton.longest_match(scan.node)
  if matched != root {
    edit ends = scan.ends.get_or_insert(matched, Occurrences {})
    ends.count += 1
    if ends.offsets.size < max_offsets { ends.offsets.push(scan.position) }
  }
}

// Returns where each pattern starts in what has been scanned, in the order they were given.
// Occurrences that overlap all count.
pub fn Matcher.occurrences(self, scan: Scan) -> List<Occurrences> {
  var all_ends = Map<Node, Occurrences>()
  for longest, ends in scan.ends {
    var node = longest
    while node != root {
      edit total = all_ends.get_or_insert(node, Occurrences {})
      total.count += ends.count
      total.offsets.extend(ends.offsets)
      node = @automaton.shorter_match(node)
    }
  }

  for _, edit ends in all_ends {
    ends.offsets.sort()
    ends.offsets.truncate(max_offsets)
  }

  List.filled_by(@pattern_sizes.size, pattern => {
    ends = all_ends.get(@automaton.pattern_nodes[pattern]) else return Occurrences {}
    starts = ends.offsets.map(end => end - @pattern_sizes[pattern])
    Occurrences { count: ends.count, offsets: starts }
  })
}
