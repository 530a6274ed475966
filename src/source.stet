// Bytes that can be read from any offset, and may be too many to hold in memory.
import error

pub trait Source {
  size(self) -> Int

  // Returns from 1 to `max_bytes` of the bytes at `at`, or none of them at the end.
  read(edit self, at: Int, max_bytes: Int) -> List<u8> fails error.Error
}

// Returns `size` bytes, or fewer if the source ends first.
pub fn read_up_to<S: Source>(edit source: S, at: Int, size: Int) -> List<u8> {
  var bytes = List<u8>()
  while bytes.size < size {
    more = source.read(at + bytes.size, size - bytes.size)
    if more.is_empty() { break }
    bytes.append(more)
  }

  bytes
}
