// Paths below a dataset's top, whose own path is empty.

pub spec fn joined(folder: Str, name: Str) -> [u8] {
  if folder.is_empty() { name.bytes } else { folder.bytes + ['/'] + name.bytes }
}

pub fn path_in(folder: Str, name: Str) -> Text {
  if folder.is_empty() { name } else { "{folder}/{name}" }
}

pub fn folder_and_name(path: Str) -> (Str, Str) {
  if path.cut_last('/') is (folder, some(name)) { (folder, name) } else { ("", path) }
}
