// An Aho-Corasick matcher, which finds many byte patterns in one pass over a file. A `Scan` carries
// its state from each piece of the file to the next, so it doesn't matter where the file is cut.

// The most bytes that a matcher's patterns may add up to. Its table then takes 32 MiB.
pub const max_total_bytes = 65_535

// How many of a pattern's offsets are kept. The rest are only counted.
pub const max_offsets = 10

// A node of the patterns' trie, which stands for the bytes on the path to it.
type Node = u16
const root: Node = 0

pub type Matcher {
  // For each node and byte, the longest path that the input ends with after that byte.
  next: List<[Node; 256]>,
  // For each node, the longest other path that its own ends with.
  fallback: List<Node>,
  // For each node, the longest whole pattern that its path ends with, or else the root.
  longest_match: List<Node>,
  patterns: List<Pattern>,
}

data Pattern { node: Node, size: Size }

pub fn Matcher.new(patterns: [List<u8>]) -> Matcher {
  require patterns.all(pattern => not pattern.is_empty())
  require patterns.sum(pattern => pattern.size) <= max_total_bytes

  var matcher = Matcher {
    next: [[root; 256]],
    fallback: [root],
    longest_match: [root],
    patterns: [],
  }

  for pattern in patterns { matcher.add_to_trie(pattern) }

  matcher.link_fallbacks()
  matcher
}

fn Matcher.add_to_trie(edit self, pattern: [u8]) {
  var node = root
  for byte in pattern {
    if @next[node][byte] == root {
      @next[node][byte] = u16(@next.size)
      @next.push([root; 256])
      @fallback.push(root)
      @longest_match.push(root)
    }

    node = @next[node][byte]
  }

  @longest_match[node] = node
  @patterns.push(Pattern { node, size: pattern.size })
}

// Gives each node its fallback's edge wherever the trie has none. Going breadth first means that a
// node's fallback, which is shallower, is finished before the node is.
fn Matcher.link_fallbacks(edit self) {
  var waiting = Deque<Node>()
  for child in @next[root] {
    if child != root { waiting.push_back(child) }
  }

  while waiting.pop_front() is some(node) {
    fallback = @fallback[node]
    if @longest_match[node] == root { @longest_match[node] = @longest_match[fallback] }
    for byte in 0..256 {
      child = @next[node][byte]
      if child == root {
        @next[node][byte] = @next[fallback][byte]
      } else {
        @fallback[child] = @next[fallback][byte]
        waiting.push_back(child)
      }
    }
  }
}

// How often something occurs, and the lowest `max_offsets` of its offsets, in order.
pub data Occurrences { count: Int = 0, offsets: List<Int> = [] }

// One pass over one file. Use it with a single matcher.
pub type Scan {
  node: Node = root,
  position: Int = 0,
  // Where each pattern ended as the longest match. The shorter ones that end there too are left to
  // `occurrences`, so that a byte takes constant time however a sender makes the matches pile up.
  ends: Map<Node, Occurrences> = Map(),
}

pub fn Scan.new() -> Scan { Scan {} }

// Scans the file's next piece.
pub fn Matcher.feed(self, edit scan: Scan, piece: [u8]) {
  claim identical(scan, @after_bytes(old scan, piece))

  for byte in piece { @step(edit scan, byte) }
}

// Feeding two pieces leaves a scan just as feeding them joined would. It holds from any scan, and
// so for any number of cuts.
pub proof fn cuts_change_nothing(matcher: Matcher, scan: Scan, first: [u8], second: [u8]) {
  claim identical(
    matcher.after_bytes(matcher.after_bytes(scan, first), second),
    matcher.after_bytes(scan, first + second),
  )
}

pub spec fn Matcher.after_bytes(self, scan: Scan, bytes: [u8]) -> Scan {
  last = bytes.last() else return scan
  @after_byte(@after_bytes(scan, bytes[..bytes.size - 1]), last)
}

fn Matcher.after_byte(self, scan: Scan, byte: u8) -> Scan {
  var next = copy scan
  @step(edit next, byte)
  next
}

fn Matcher.step(self, edit scan: Scan, byte: u8) {
  scan.node = @next[scan.node][byte]
  scan.position += 1
  matched = @longest_match[scan.node]
  if matched != root {
    edit ends = scan.ends.get_or_insert(matched, Occurrences {})
    ends.count += 1
    if ends.offsets.size < max_offsets { ends.offsets.push(scan.position) }
  }
}

// Returns where each pattern starts in what has been scanned, in the order they were given.
// Occurrences that overlap all count.
pub fn Matcher.occurrences(self, scan: Scan) -> List<Occurrences> {
  var all_ends = Map<Node, Occurrences>()
  for longest, ends in scan.ends {
    var node = longest
    while node != root {
      edit total = all_ends.get_or_insert(node, Occurrences {})
      total.count += ends.count
      total.offsets.extend(ends.offsets)
      node = @longest_match[@fallback[node]]
    }
  }

  for _, edit ends in all_ends {
    ends.offsets.sort()
    ends.offsets.truncate(max_offsets)
  }

  @patterns.map(pattern => {
    ends = all_ends.get(pattern.node) else return Occurrences {}
    Occurrences { count: ends.count, offsets: ends.offsets.map(end => end - pattern.size) }
  })
}
