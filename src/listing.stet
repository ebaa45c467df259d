// Lists a dataset's files from their names and metadata. No file is opened.
import io
import system
import ./dataset { ByteCount, DataFile, File, Folder }
import ./paths { folder_and_name, path_in }
import ./readers { Reader }

// Something that may hold data, but couldn't be surveyed.
pub data Gap { path: Text, reason: Text }

pub data Listing {
  files: List<File> = [],
  folders: List<Text> = [],  // every folder below the top that isn't hidden, even an empty one
  hidden: List<Text> = [],   // paths that query engines pass over, such as _SUCCESS
  gaps: List<Gap> = [],
}

// Sparse files can claim more bytes than an Int can add up.
pub data TooLarge {}

type Lister {
  reader: Reader,
  listing: Listing = Listing {},
  folder_cache: Map<Text, Frozen<Folder>> = Map(),  // so that a folder's files share one reading
  bytes: ByteCount = 0,
}
  claim every path, folder in @folder_cache { folder.path == path }

// This is Spark's rule, which lets a key begin with an underscore.
fn is_hidden(name: [u8]) -> Bool {
  // Nothing else about a name can keep a file out of the survey.
  claim if result { name.size > 0 and (name[0] == '.' or name[0] == '_') }

  name.starts_with(".") or (name.starts_with("_") and not name.has('='))
}

// Delta Lake, Spark's streams and Hudi keep a table's log under these names.
const log_names: List<Text> = ["_delta_log", "_spark_metadata", ".hoodie"]

claim every name in log_names { is_hidden(name) }

// Returns the path of the log that comes first in byte order.
pub fn Listing.first_log(self) -> Text? {
  logs = @hidden.filter(path => log_names.has(folder_and_name(path).1))
  copy try logs.min_by(path => system.raw_name_bytes(path))
}

// What a name in a folder turned out to be.
type Sight = file(size: Int) | folder | hidden | gap(reason: Text)

data Entry { path: Text, sight: Sight }

spec fn has_entry(listing: Listing, entry: Entry) -> Bool {
  match entry.sight {
    :file(size) => listing.files.any(file => {
      (folder, name) = folder_and_name(entry.path)
      file.folder.path == folder and file.name == name and file.size == size
    })
    :folder => listing.folders.has(entry.path)
    :hidden => listing.hidden.has(entry.path)
    :gap(_) => listing.gaps.any(gap => gap.path == entry.path)
  }
}

// An open folder from which those below it are reached. Their paths start with `prefix`.
data Base { folder: io.Folder, prefix: Text }

// A folder that's this far from its base becomes one, so that a route fits in one call of the
// kernel, and even a very deep tree has few folders open.
const long_route_bytes = 3072

// std's walks leave out a folder that's gone by the time they reach it, so this has its own.
pub fn list(top: Path, reader: Reader) -> Listing {
  // Rows are never read: these calls only list folders and look up metadata.
  claim never uses files except [
    io.Folder.open_to_read,
    io.Folder.subfolder,
    io.Folder.list_names,
    io.Folder.stat,
  ]

  // Every name that's seen is looked up and listed as what it is.
  claim if succeeds {
    after io.Folder.list_names(_, _) returned seen { entries_of(names: seen) returned _ }
  }

  claim if succeeds {
    every entries_of(_, _, _) returned entries {
      every entry in entries { has_entry(result, entry) }
    }
  }

  // The walk goes on into every folder, and one that it can't enter is a gap.
  claim if succeeds {
    every path in result.folders { enter(path) called }
  }

  claim if succeeds {
    every enter(path, _) failed _ { result.gaps.any(gap => gap.path == path) }
  }

  folder = io.Folder.open_to_read(top)
  var waiting = entries_of(folder, "", folder.list_names()).reversed()
  var lister = Lister { reader }, bases: List<Base> = [Base { folder, prefix: "" }]
  while waiting.pop() is some(entry) {
    invariant every entries_of(_, _, _) returned entries {
      every each in entries { waiting.has(each) or has_entry(lister.listing, each) }
    }

    invariant every path in lister.listing.folders { enter(path) called }
    invariant every enter(path, _) failed _ { lister.listing.gaps.any(gap => gap.path == path) }

    lister.add(entry)
    if entry.sight is not :folder { continue }

    below = enter(entry.path, edit bases) catch io.Error(e) {
      lister.add(Entry { path: entry.path, sight: gap_for(e.reason) })
      continue
    }

    waiting.append(below.reversed())
  }

  lister.listing
}

fn enter(path: Str, edit bases: List<Base>) -> List<Entry> {
  bases.retain(base => path.starts_with(base.prefix))
  nearest = bases.last() else panic("the top is above every path")
  route = path.trim_prefix(nearest.prefix)
  folder = nearest.folder.subfolder(route)

  // Unlike `folder.list_names()`, this can list a folder that can't be searched.
  entries = entries_of(folder, path, nearest.folder.list_names(route))
  if route.size > long_route_bytes { bases.push(Base { folder, prefix: "{path}/" }) }

  entries
}

// Looks up each of a folder's names, in the order of their bytes.
fn entries_of(folder: io.Folder, path: Str, names: [Text]) -> List<Entry> {
  claim result.size == names.size
  claim every name in names {
    result.any(entry => {
      entry.path == path_in(path, name) and (entry.sight is :hidden) == is_hidden(name)
    })
  }

  in_order = names.sorted_by(name => system.raw_name_bytes(name))
  in_order.map(name => Entry { path: path_in(path, name), sight: look_at(folder, name) })
}

fn look_at(folder: io.Folder, name: Str) -> Sight {
  // Only its name makes an entry hidden, and only a regular file is data.
  claim (result is :hidden) == is_hidden(name)
  claim if result is :file(size) {
    any io.Folder.stat(_, _) returned some(stat) { stat.kind is :file and stat.size == size }
  }

  if is_hidden(name) { return :hidden }

  found = folder.stat(name) catch io.Error(e) { return gap_for(e.reason) }
  stat = found else return gap_for(:missing)
  match stat.kind {
    :file => :file(stat.size)
    :folder => :folder
    :link => :gap("a symbolic link, which isn't followed")
    :pipe | :socket | :char_device | :block_device | :unknown => :gap("not a regular file")
  }
}

// Whatever is missing was in its folder's listing a moment ago.
fn gap_for(reason: system.FsError) -> Sight {
  :gap(if reason is :missing { "it was moved or removed during the survey" } else { "{reason}" })
}

fn Lister.add(edit self, entry: Entry) {
  // Nothing that's been found is forgotten, and only a regular file is listed as data.
  claim if succeeds { has_entry(@listing, entry) }
  claim (old @listing.files).is_prefix_of(@listing.files)
  claim (old @listing.folders).is_prefix_of(@listing.folders)
  claim (old @listing.hidden).is_prefix_of(@listing.hidden)
  claim (old @listing.gaps).is_prefix_of(@listing.gaps)
  claim if succeeds {
    @listing.files.size == (old @listing.files).size + if entry.sight is :file(_) { 1 } else { 0 }
  }

  claim if entry.sight is not :hidden { @listing.hidden == old @listing.hidden }

  match entry.sight {
    :file(size) => @add_file(entry.path, size)
    :folder => @listing.folders.push(entry.path)
    :hidden => @listing.hidden.push(entry.path)
    :gap(reason) => @listing.gaps.push(Gap { path: entry.path, reason })
  }
}

fn Lister.add_file(edit self, path: Str, reported_size: Int) {
  size = ByteCount.of(reported_size) else fail TooLarge {}
  @bytes = @bytes.checked_add(size) else fail TooLarge {}

  (parent, name) = folder_and_name(path)
  if not @folder_cache.has(parent) { @folder_cache[parent] = Frozen.of(@reader.folder(parent)) }
  @listing.files.push(Frozen.of(DataFile { folder: @folder_cache[parent], name, size }))
}
