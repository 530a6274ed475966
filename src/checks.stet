// What a rule can look for, as an officer writes it.
import codec
import json { Json }

// `forbidden` catches a file that contains all of its patterns, so a forbidden string is just a
// combination of one. `file_type` catches a file whose name and leading bytes disagree about
// whether it's of that type.
pub type Check = forbidden(Combination) | file_type(FileType)
pub Check is Json

pub const max_pattern_bytes = 512

pub type Combination = List<Pattern> where 1 <= it.size <= 16

pub type Pattern = text(PatternText) | hex(PatternHex)
pub type PatternText = Text where 1 <= it.size <= max_pattern_bytes
pub type PatternHex = Text where is_hex_pattern(it), "must be 1 to 512 bytes in hex"

fn is_hex_pattern(text: Str) -> Bool {
  codec.from_hex(text) is some(bytes) and 1 <= bytes.size <= max_pattern_bytes
}

pub fn Pattern.to_bytes(self) -> List<u8> {
  match self {
    :text(text) => copy text.bytes
    :hex(digits) => codec.from_hex(digits) else panic("a PatternHex is hex")
  }
}

// A file of this type starts with any of the signatures, and has any of the extensions. With no
// extensions, no name is right for it, which bans the type.
pub data FileType { starts_with: Signatures, extensions: Extensions }

pub type Signatures = List<Signature> where 1 <= it.size <= 16
pub type Extensions = List<Extension> where it.size <= 100

// Leading bytes in hex, where "??" stands for any byte.
pub type Signature = Text
  where is_signature(it), "must be 1 to 512 bytes in hex, with ?? for any byte"

fn is_signature(text: Str) -> Bool {
  parse_signature(text) is some(bytes)
    and bytes.size <= max_pattern_bytes
    and bytes.any(byte => byte is not none)
}

// Returns each byte of a signature, with none for a "??".
pub fn parse_signature(text: Str) -> List<u8?>? {
  claim if result is some(bytes) {
    text.size == 2 * bytes.size
      and every at, byte in bytes { is_spelling(text.bytes[2 * at..2 * at + 2], byte) }
  }

  var bytes = List<u8?>()
  for pair in text.bytes.chunks(2) {
    if pair == "??".bytes { bytes.push(none) } else { bytes.push((try codec.from_hex(pair))[0]) }
  }

  bytes
}

pub spec fn is_spelling(pair: [u8], byte: u8?) -> Bool {
  match byte {
    none => pair == "??".bytes
    some(exact) => pair != "??".bytes and codec.hex_decoded(pair) == some([exact])
  }
}

pub type Extension = Text
  where is_extension(it), "must be an extension without its dot, such as pdf"

fn is_extension(text: Str) -> Bool {
  1 <= text.size <= 32
    and text.bytes.all(byte => byte.is_letter() or byte.is_digit() or byte is '-' | '_' | '+')
}

// How many bytes its patterns or signatures add up to.
pub fn Check.size(self) -> Int {
  match self {
    :forbidden(patterns) => patterns.sum(pattern => pattern.to_bytes().size)
    :file_type(file_type) => file_type.starts_with.sum(signature => signature.size / 2)
  }
}
