// The name that a sender or a member gives a file. Its extension says what the file passes itself
// off as.
import unicode

// A name that staff will see, and save the file under. A download may have _ in place of an odd
// character, such as an invisible one (see NOTES.md).
pub type FileName = Text where is_safe(it), "must be a plain file name of 1 to 255 bytes"

const reserved = ascii_set("/\\:*?\"<>|")

// Windows drops a final dot, and a browser trims whitespace, which would give "setup.exe." another
// extension once it's saved. A mark that reverses the text makes "a_gpj.exe" look like "a_exe.jpg".
fn is_safe(name: Str) -> Bool {
  1 <= name.size <= 255
    and name.find_in(reserved) is none
    and not name.ends_with(".")
    and unicode.trim(name) == name
    and not name.chars.any(char => char.is_unsafe_to_print())
}

// Returns what follows the last dot, in lower case, or "" if there's no dot.
pub fn extension(name: Str) -> Text { (name.cut_last('.').1 else "").lower_ascii() }

// No rule can tell such names apart.
pub spec fn are_alike(a: [Text], b: [Text]) -> Bool {
  (every one in a {
    any other in b { extension(one) == extension(other) }
  })
    and every other in b {
      any one in a { extension(one) == extension(other) }
    }
}

pub fn have_same_extensions(a: [Text], b: [Text]) -> Bool {
  claim result == are_alike(a, b)

  Set.of(a.map(name => extension(name))) == Set.of(b.map(name => extension(name)))
}
