// Packs one partition's small files into files of up to a target size.
import ./dataset { ByteCount, File }

// A file is small if it's below `small`, and a merged file is at most `target`.
pub data Sizes { small: ByteCount, target: ByteCount } where small <= target

// One file as it would be afterward. It's a merge group if it has several sources.
pub data Output { sources: List<File> }

// Extensions that say how rows are written, so that what's before them is only a name. Leaving one
// out can cost a merge, but can't mix two formats.
const row_formats: List<Text> = [
  "parquet", "csv", "json", "orc", "avro", "tsv", "psv", "jsonl", "ndjson", "geojson", "txt", "log",
  "xml", "parq", "pq", "arrow", "feather", "h5", "hdf5", "nc", "npy", "npz", "pkl", "xlsx",
  "tfrecord",
]

const counter_bytes = ascii_set("0123456789-_")

// Returns a name's extensions from its last row format on, or all of them if it has none. Counters
// and dates at either end are left off.
pub fn format_of(name: Str) -> Str {
  var rest = name, start = 0, end = 0
  while rest.cut_last('.') is (stem, some(extension)) {
    if extension.skip(0, counter_bytes) < extension.size {
      start = stem.size + 1
      end = max(end, rest.size)
      if is_row_format(extension) { break }
    }

    rest = stem
  }

  name[start..end]
}

// This runs for every file in every layout, and comparing the sizes first is much quicker.
fn is_row_format(extension: Str) -> Bool {
  row_formats.any(each => each.size == extension.size and each.equals_no_case_ascii(extension))
}

pub spec fn is_allowed(output: Output, sizes: Sizes) -> Bool {
  output.sources.size == 1 or (output.sources.size > 1 and can_merge(output.sources, sizes))
}

pub spec fn can_merge(files: [File], sizes: Sizes) -> Bool {
  files.sum(file => file.size) <= sizes.target and every file in files {
    file.size < sizes.small and format_of(file.name) == format_of(files[0].name)
  }
}

// Files are taken in order, and not by size, so that rows that were neighbors stay together.
pub fn pack(files: [File], sizes: Sizes) -> List<Output> {
  claim every file: File {
    result.sum(output => output.sources.count_of(file)) == files.count_of(file)
  }

  claim result.is_empty() == files.is_empty()
  claim every output in result { is_allowed(output, sizes) }
  claim every output in result {
    every file in output.sources { files.has(file) }
  }

  var outputs = List<Output>(), group = List<File>(), group_bytes = 0
  by_format = files.sorted_by(file => format_of(file.name))
  for index, file in by_format {
    invariant every other: File {
      outputs.sum(output => output.sources.count_of(other)) + group.count_of(other)
        == by_format[..index].count_of(other)
    }

    invariant group_bytes == group.sum(each => each.size) and can_merge(group, sizes)

    if file.size >= sizes.small {
      outputs.push(Output { sources: [file] })
      continue
    }

    if group.first() is some(first)
        and (file.size > sizes.target - group_bytes
          or format_of(file.name) != format_of(first.name)) {
      outputs.push(Output { sources: replace(edit group, []) })
      group_bytes = 0
    }

    group.push(file)
    group_bytes += file.size
  }

  if not group.is_empty() { outputs.push(Output { sources: group }) }

  outputs
}
