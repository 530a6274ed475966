fn search(patterns: [List<u8>], pieces: [List<u8>]) -> List<Occurrences> {
  matcher = Matcher(patterns)
  var scan = matcher.start()
  for piece in pieces { matcher.feed(edit scan, piece) }

  matcher.occurrences(scan)
}

// The slow model, which tries the pattern at every offset.
fn search_plainly(pattern: [u8], file: [u8]) -> Occurrences {
  var starts = List<Int>()
  for at in 0..file.size {
    if file[at..].starts_with(pattern) { starts.push(at) }
  }

  Occurrences { count: starts.size, offsets: starts.first_items(10) }
}

fn offsets(patterns: [Str], pieces: [Str]) -> List<List<Int>> {
  search(patterns.map(text => copy text.bytes), pieces.map(text => copy text.bytes))
    .map(found => found.offsets)
}

test "patterns are found inside and across each other" {
  expect offsets(["he", "she", "his", "hers"], ["ushers"]) == [[2], [1], [], [2]]
  expect offsets(["aa", "aa", "a"], ["aaa"]) == [[0, 1], [0, 1], [0, 1, 2]]
}

test "there may be no patterns, or no bytes" {
  expect offsets([], ["abc"]).is_empty()
  expect offsets(["a"], []) == [[]]
}

test "a pattern is found wherever the file is cut" {
  file = "..EVEVIL.."
  first = each(0..=10)
  second = each(first..=10)
  expect offsets(["EVIL"], [file[..first], file[first..second], file[second..]]) == [[4]]
}

test "every occurrence is counted, and the first ten are listed" {
  found = search([[0, 0]], [List.filled(1000, u8(0))])
  expect found == [Occurrences { count: 999, offsets: [0, 1, 2, 3, 4, 5, 6, 7, 8, 9] }]
}

// With so few different bytes, patterns often match and overlap.
table Symbol | byte: u8 {
  low        | 0
  letter     | 'a'
  high       | 255
}

fn spell(symbols: [Symbol]) -> List<u8> { symbols.map(symbol => symbol.byte) }

type Word = List<Symbol> where 1 <= it.size <= 5

test "it agrees with a plain search of the whole file" (
  words: List<Word>,
  parts: List<List<Symbol>>,
) {
  patterns = words.map(word => spell(word))
  pieces = parts.map(symbols => spell(symbols))
  file = pieces.flat_map(piece => piece)
  expect search(patterns, pieces) == patterns.map(pattern => search_plainly(pattern, file))
}

test "the largest matcher finds each of its patterns" {
  set_time_limit(120s)
  patterns = List.filled_by(255, first => List.filled_by(257, at => u8((first + at * at) % 256)))
  expect patterns.sum(pattern => pattern.size) == max_total_bytes
  for index, found in search(patterns, patterns) { expect found.offsets.has(index * 257) }
}
