// Lists a dataset's files from their names and metadata. No file is opened.
import file_trees { WalkAction, WalkEntry }
import io
import system
import ./dataset { ByteCount, DataFile, File, Folder, Reader }

// Something that may hold data, but couldn't be surveyed.
pub data Gap { path: Text, reason: Text }

pub data Listing {
  files: List<File> = [],
  folders: List<Text> = [],  // every folder below the top that isn't hidden, even an empty one
  hidden: List<Text> = [],   // paths that query engines pass over, such as _SUCCESS
  gaps: List<Gap> = [],
}

// Sparse files can claim more bytes than an Int can add up.
pub data TooLarge {}

type Lister {
  reader: Reader,
  listing: Listing = Listing {},
  folders: Map<Text, Frozen<Folder>> = Map(),
  bytes: ByteCount = 0,
}

// This is Spark's rule, which lets a key begin with an underscore.
fn is_hidden(name: [u8]) -> Bool {
  // Nothing else about a name can keep a file out of the survey.
  claim if result { name.size > 0 and (name[0] == '.' or name[0] == '_') }

  name.starts_with(".") or (name.starts_with("_") and not name.has('='))
}

// Delta Lake, Spark's streams and Hudi keep a table's log under these names, which are all hidden.
const log_names: List<Text> = ["_delta_log", "_spark_metadata", ".hoodie"]

// Returns the path of the log that comes first in byte order.
pub fn Listing.first_log(self) -> Text? {
  logs = @hidden.filter(path => log_names.has(dataset.folder_and_name(path).1))
  copy try logs.min_by(path => system.raw_name_bytes(path))
}

pub fn list(top: Path, reader: Reader) -> Listing {
  // Rows are never read: these calls only list folders and look up metadata.
  claim never uses files except [io.Folder.open_to_read, file_trees.walk_in, file_trees.metadata_of]

  var lister = Lister { reader }
  file_trees.walk_in(io.Folder.open_to_read(top), entry => lister.visit(entry))
  lister.listing
}

// How many files and gaps the report will have.
spec fn accounted_for(listing: Listing) -> Int { listing.files.size + listing.gaps.size }

fn Lister.visit(edit self, entry: WalkEntry) -> WalkAction {
  // Only its name makes an entry hidden, and nothing that's been found is forgotten.
  claim if not is_hidden(entry.name) { @listing.hidden == old @listing.hidden }
  claim (old @listing.files).is_prefix_of(@listing.files)
  claim (old @listing.folders).is_prefix_of(@listing.folders)
  claim (old @listing.gaps).is_prefix_of(@listing.gaps)

  // The walk goes on into every folder, and any other entry is a file or a gap.
  claim if succeeds { result is :enter | :skip }
  claim if succeeds and entry.event is not :leaving(..) and not is_hidden(entry.name) {
    if entry.event is :found(:folder) {
      result is :enter and @listing.folders.size == (old @listing.folders).size + 1
    } else {
      accounted_for(@listing) == accounted_for(old @listing) + 1
    }
  }

  // Only a regular file is listed as data.
  claim if @listing.files.size > (old @listing.files).size {
    any file_trees.metadata_of(_) returned some(metadata) {
      metadata.kind is :file and @listing.files.last()?.size == metadata.size
    }
  }

  if entry.event is :leaving(..) { return :skip }

  path = system.decode_file_name(entry.relative_path)
  if is_hidden(entry.name) {
    @listing.hidden.push(path)
    return :skip
  }

  if entry.event is :found(:folder) {
    @listing.folders.push(path)
    return :enter
  }

  if entry.event is :failed(reason) {
    @add_failure(path, reason)
  } else {
    @look_up(entry, path) catch io.Error(e) { @add_failure(path, e.reason) }
  }

  :skip
}

fn Lister.look_up(edit self, entry: WalkEntry, path: Str) {
  // A file that was removed since its folder was listed is no longer part of the dataset.
  metadata = file_trees.metadata_of(entry) else return
  match metadata.kind {
    :file => @add_file(path, metadata.size)
    :folder => @add_gap(path, "it changed during the survey")
    :link => @add_gap(path, "a symbolic link, which isn't followed")
    :pipe | :socket | :char_device | :block_device | :unknown =>
      @add_gap(path, "not a regular file")
  }
}

fn Lister.add_file(edit self, path: Str, reported_size: Int) {
  size = ByteCount.of(reported_size) else fail TooLarge {}
  @bytes = @bytes.checked_add(size) else fail TooLarge {}

  (parent, name) = dataset.folder_and_name(path)
  if not @folders.has(parent) { @folders[parent] = Frozen.of(@reader.folder(parent)) }
  @listing.files.push(Frozen.of(DataFile { folder: @folders[parent], name, size }))
}

fn Lister.add_failure(edit self, path: Str, reason: system.FsError) { @add_gap(path, "{reason}") }

fn Lister.add_gap(edit self, path: Str, reason: Str) { @listing.gaps.push(Gap { path, reason }) }
