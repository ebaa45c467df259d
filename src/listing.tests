import file_details
import system { FakeDisk, FileKind }
import unix

fn disk_with(paths: [Str]) -> FakeDisk {
  var disk = FakeDisk.new()
  for path in paths { disk.files["d/{path}"] = copy "rows".bytes }
  disk
}

with Fs, Disk, FileInfo, FileControl = disk_with([
  "top", "a=1/z", "a=1/b=2/x", "a=1/_SUCCESS", "a=1/.z.crc", "_temporary/0/y", "_id=7/w",
])

fn paths(listing: Listing) -> List<Text> { listing.files.map(file => file.path()) }

test "data files are listed in order with their sizes, and hidden names are set aside" {
  listing = list("d", Reader {})
  expect paths(listing) == ["_id=7/w", "a=1/b=2/x", "a=1/z", "top"]
  expect listing.files.all(file => file.size == 4)
  expect listing.hidden == ["_temporary", "a=1/.z.crc", "a=1/_SUCCESS"]
  expect listing.gaps == []
}

test "every folder that isn't hidden is listed, even an empty one" {
  io.make_folders("d/old/empty")
  expect list("d", Reader {}).folders == ["_id=7", "a=1", "a=1/b=2", "old", "old/empty"]
}

test "only a name's first character can hide it" (first: u8) {
  expect is_hidden(concat([[first], "part_0.csv"])) == (first is '.' | '_')
  expect is_hidden(concat([[first], "id=7"])) == (first == '.')
}

test "a folder that can't be read is a gap, and the rest is still listed" {
  Fs.denied = ["d/a=1/b=2"]
  listing = list("d", Reader {})
  expect paths(listing) == ["_id=7/w", "a=1/z", "top"]
  expect listing.gaps == [Gap { path: "a=1/b=2", reason: "access is denied" }]
}

test "each name in a folder that can't be searched is a gap" {
  file_details.chmod("d/a=1", 0o400)
  expect list("d", Reader {}).gaps.map(gap => gap.path) == ["a=1/b=2", "a=1/z"]
}

test "names come in the order of their bytes, even if they aren't UTF-8" {
  names = [system.decode_file_name([0x80]), "\u{e9}"]
  for name in names { io.save("d/{name}", "") }
  expect paths(list("d", Reader {})).last_items(2) == names
}

test "a link is a gap, but the dataset's top may be one" {
  file_details.make_symlink("a=1", "d/a=2")
  file_details.make_symlink("d", "latest")
  listing = list("latest", Reader {})
  expect listing.files.size == 4 and listing.gaps.map(gap => gap.path) == ["a=2"]
}

test "whichever call fails, no file is missed silently" {
  Fs.failing_calls = [each(0..40)]
  listing = list("d", Reader {}) catch io.Error(_) { return }
  for path in ["_id=7/w", "a=1/b=2/x", "a=1/z", "top"] {
    expect paths(listing).has(path) or listing.gaps.any(gap => path.starts_with(gap.path))
  }
}

// Changes what the disk says of the file a=1/z, after its folder has been listed.
type Disguise = kind(FileKind) | size(Int) | failure(system.FsError)

Disguise is FileInfo {
  forward stat_of,
    id_of,
    open_parent,
    read_folder,
    read_names,
    read_link_in,
    disk_space,
    get_attribute,
    read_attributes,
    check_access,
    has_writer_in,
    real_path_of,
    take_cause,
    forget_causes,
    are_new_files_private

  fn stat(self, at: system.At, follow: Bool) -> FileInfo.stat {
    answer = FileInfo.stat(at, follow)
    :ok(metadata) = answer else return answer
    if not (at is :below(_, name) and name == "z".bytes) { return answer }

    match self {
      :kind(kind) => :ok(unix.Metadata { ..metadata, kind })
      :size(size) => :ok(unix.Metadata { ..metadata, size })
      :failure(reason) => :failed(reason)
    }
  }
}

fn list_with(disguise: Disguise) -> Listing {
  with FileInfo = disguise { list("d", Reader {}) }
}

test "whatever isn't a regular file is a gap, and isn't hidden" {
  listing = list_with(:kind(each(FileKind.all.filter(kind => kind != :file))))
  expect paths(listing) == ["_id=7/w", "a=1/b=2/x", "top"]
  expect listing.gaps.map(gap => gap.path) == ["a=1/z"]
  expect listing.hidden == list("d", Reader {}).hidden
}

const gone = "it was moved or removed during the survey"

test "a file that can't be looked up is a gap, even if it has been removed" {
  expect list_with(:failure(:denied)).gaps == [Gap { path: "a=1/z", reason: "access is denied" }]

  listing = list_with(:failure(:missing))
  expect paths(listing) == ["_id=7/w", "a=1/b=2/x", "top"]
  expect listing.gaps == [Gap { path: "a=1/z", reason: gone }]
}

test "a folder that's gone when it's looked up is a gap" {
  FileInfo.stat.answer_next(:failed(:missing))
  listing = list("d", Reader {})
  expect paths(listing) == ["a=1/b=2/x", "a=1/z", "top"]
  expect listing.gaps == [Gap { path: "_id=7", reason: gone }]
}

test "a dataset is refused once its sizes reach 8 EiB" {
  room = Int.max_value() - 12
  expect dataset.total_size(list_with(:size(room)).files) == Int.max_value()
  expect list_with(:size(each(room + 1, -1))) fails TooLarge {}
}
