import file_details
import system { FakeDisk }

fn disk_with(paths: [Str]) -> FakeDisk {
  var disk = FakeDisk.new()
  for path in paths { disk.files["d/{path}"] = copy "rows".bytes }
  disk
}

with Fs, Disk, FileInfo, FileControl = disk_with([
  "top", "a=1/z", "a=1/b=2/x", "a=1/_SUCCESS", "a=1/.z.crc", "_temporary/0/y", "_id=7/w",
])

fn paths(listing: Listing) -> List<Text> { listing.files.map(file => file.path()) }

test "data files are listed in order with their sizes, and hidden names are set aside" {
  listing = list("d", Reader {})
  expect paths(listing) == ["_id=7/w", "a=1/b=2/x", "a=1/z", "top"]
  expect listing.files.all(file => file.size == 4)
  expect listing.hidden == ["_temporary", "a=1/.z.crc", "a=1/_SUCCESS"]
  expect listing.gaps == []
}

test "a folder that can't be read is a gap, and the rest is still listed" {
  Fs.denied = ["d/a=1/b=2"]
  listing = list("d", Reader {})
  expect paths(listing) == ["_id=7/w", "a=1/z", "top"]
  expect listing.gaps == [Gap { path: "a=1/b=2", reason: "access is denied" }]
}

test "a link is a gap, but the dataset's top may be one" {
  file_details.make_symlink("a=1", "d/a=2")
  file_details.make_symlink("d", "latest")
  listing = list("latest", Reader {})
  expect listing.files.size == 4 and listing.gaps.map(gap => gap.path) == ["a=2"]
}

test "whichever call fails, no file is missed silently" {
  Fs.failing_calls = [each(0..40)]
  listing = list("d", Reader {}) catch io.Error(_) { return }
  for path in ["_id=7/w", "a=1/b=2/x", "a=1/z", "top"] {
    expect paths(listing).has(path) or listing.gaps.any(gap => path.starts_with(gap.path))
  }
}
