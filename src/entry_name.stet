// The name of an entry in an archive. Unpacking programs cut some names short or tidy them up, each
// in its own way, so the desk can't tell which extension such an entry will end up with.
import ./file_name { extension }

// The name that the rules judge it under, without its folders.
pub fn last_part(full_name: Str) -> Str {
  slash = full_name.bytes.find_last_where(byte => byte is '/' | '\\') else return full_name
  full_name[slash + 1..]
}

// Takes a header's name, and those that some programs use in its place.
pub fn is_clear(full_name: Str, others: [Text]) -> Bool {
  judged_as = extension(last_part(full_name))
  is_plain(full_name)
    and others.all(other => is_plain(other) and extension(last_part(other)) == judged_as)
}

fn is_plain(full_name: Str) -> Bool {
  name = last_part(full_name)

  // A Mac keeps a folder's icon in a file whose name ends that way.
  checked = if name is "Icon\r" | "._Icon\r" { full_name.trim_suffix("\r") } else { full_name }
  not checked.bytes.any(byte => byte < ' ' or byte == 0x7f)
    and not (name.ends_with(".") or name.ends_with(" "))
    and not extension(name).bytes.any(byte => byte is ':' | ';')
}
