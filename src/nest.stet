// Reads an entry's unpacked bytes from any offset, even inside archives within archives. An inner
// archive has its directory at its end, but may be too large for memory and mustn't go to the disk.
// So a deflated entry is unpacked again for each read, from the nearest of a few saved places.
import ./inflate { Inflater }
import ./interruption { yield_or_fail }
import ./source { Source }
import ./zip { Entry }

// A file, and the entries that have been entered, each inside the last. It reads the innermost.
pub type Nest<F: Source> { file: F, layers: List<Layer> = [], steps: Int = 0 }

// `head` is the entry's first bytes, so that a small archive is unpacked only once. An entry with
// no `stream` is stored.
data Layer { data_at: Int, packed_size: Int, head: List<u8> = [], stream: Stream?, size: Int = 0 }

const head_bytes = 1 << 20
const packed_bytes_per_step = 4 << 10

pub fn Nest.new<F: Source>(take file: F) -> Nest<F> { Nest { file } }

// Goes into one of the innermost archive's stored or deflated entries, until `leave`. It has to be
// unpacked to its end by `next` before it's read.
pub fn Nest.enter(edit self, entry: Entry) {
  packed_size = Int(entry.totals.packed_size)

  // Some programs call an empty entry deflated, and write no stream for it.
  is_deflated = entry.method is :deflated and packed_size > 0
  stream = if is_deflated { some(Stream(packed_size)) } else { none }
  @layers.push(Layer { data_at: entry.data_at, packed_size, stream })
}

// Unpacks from 1 to `max_bytes` more of the entry's bytes, or none if it has ended or is broken.
pub fn Nest.next(edit self, max_bytes: Int) -> List<u8> {
  bytes = @read(@size(), min(max_bytes, 64 << 10))
  edit layer = @layers[@layers.size - 1]
  layer.head.extend(bytes.first_items(head_bytes - layer.head.size))
  layer.size += bytes.size
  bytes
}

// Once `next` has no more, this says whether the entry ended soundly.
pub fn Nest.has_ended(self) -> Bool {
  @layers[@layers.size - 1].stream?.inflater.has_ended() else true
}

pub fn Nest.leave(edit self) { @layers.pop() }

pub Nest<F: Source> is Source {
  fn size(self) -> Int { @layers.last()?.size else @file.size() }

  fn read(edit self, at: Int, max_bytes: Int) -> List<u8> {
    @read_layer(@layers.size, at, max_bytes)
  }
}

// Depth 0 is the file itself.
fn Nest.read_layer(edit self, depth: Int, at: Int, max_bytes: Int) -> List<u8> {
  yield_or_fail("unpacking")
  if depth == 0 { return @file.read(at, max_bytes) }
  layer = @layers[depth - 1]
  if at < layer.head.size { return copy layer.head[at..].first_items(max_bytes) }

  // allow(may-not-terminate): each read of packed bytes is one layer further out.
  if layer.stream is none { return @read_packed(depth, at, max_bytes) }

  @stream(depth).seek(at)
  loop {
    inflater = @stream(depth).inflater
    if at < inflater.produced {
      return copy inflater.recent[at - inflater.recent_at()..].first_items(max_bytes)
    }

    if not inflater.is_running() { return [] }
    if inflater.is_hungry() {
      packed = @read_packed(depth, inflater.fed, packed_bytes_per_step)
      if packed.is_empty() { panic("an entry's packed bytes lie inside its archive") }
      @stream(depth).inflater.feed(packed)
    }

    yield_or_fail("unpacking")
    @steps += 1
    steps = @steps
    @stream(depth).step(steps)
  }
}

fn Nest.read_packed(edit self, depth: Int, at: Int, max_bytes: Int) -> List<u8> {
  Layer { data_at, packed_size, .. } = @layers[depth - 1]
  if at >= packed_size { return [] }
  @read_layer(depth - 1, data_at + at, min(max_bytes, packed_size - at))
}

fn Nest.stream(self, depth: Int) -> edit Stream {
  @layers[depth - 1].stream else panic("the entry is deflated")
}

// A deflated entry. `marks` are places to go on from, which are saved on the first way through it.
// They're spaced by the steps of all the layers, and not by bytes, since a sender can make a few
// bytes take any amount of work.
data Stream {
  inflater: Inflater,
  marks: List<Inflater>,
  steps_per_mark: Int = 4,
  next_mark_step: Int = 0,
  has_all_marks: Bool = false,
}

// Each takes about 42 KB, so three layers take 38 MB. That leaves room for the largest evidence.
const max_marks = 300

fn Stream.new(packed_size: Size) -> Stream {
  Stream { inflater: Inflater(packed_size), marks: [Inflater(packed_size)] }
}

// Goes to the last mark from which the byte at `at` can be reached, unless it's already nearer.
fn Stream.seek(edit self, at: Int) {
  if @inflater.recent_at() <= at < @inflater.produced { return }
  mark = @marks[@marks.partition_point(mark => mark.recent_at() <= at) - 1]
  if at < @inflater.recent_at() or @inflater.position() < mark.position() { @inflater = mark }
}

fn Stream.step(edit self, steps: Int) {
  @inflater.step()
  if not @inflater.is_running() { @has_all_marks = true }
  if @has_all_marks or steps < @next_mark_step { return }

  if @marks.size == max_marks {
    for index in reverse 0..max_marks / 2 { @marks.remove(2 * index + 1) }

    @steps_per_mark *= 2
  }

  @marks.push(@inflater.snapshot())
  @next_mark_step = steps + @steps_per_mark
}
