// Helpers that build datasets for tests.
import ./dataset { DataFile, File, Reader }

pub fn file(path: Str, size: Size = 1) -> File {
  (before, after) = path.cut_last('/')
  folder = Reader {}.folder(if after is none { "" } else { before })
  Frozen.of(DataFile { folder: Frozen.of(folder), name: after else before, size })
}

pub fn files(paths: [Str]) -> List<File> { paths.map(path => file(path)) }

pub fn paths(files: [File]) -> List<Text> { files.map(file => file.path()) }
