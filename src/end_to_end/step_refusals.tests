// When --steps lists nothing: for an incomplete survey, a table's own log, a stray in the way or a
// name that's too long.
import server/scenarios { CommandResult, run_command, write_file }
import ../main { large_files, refusal, tiny_sizes, with_dataset }

fn refusal_for_log(path: Str) -> CommandResult {
  refusal("no steps are listed, since {path} is a table's own log, which lists its files by name")
}

const logged_table: List<(Text, Size)> = [
  ("_delta_log/00000000000000000000.json", 2),
  ("team=BOS/a.parquet", 2),
  ("team=BOS/b.parquet", 3),
]

test "an incomplete survey has no steps and exits with 3, whatever else is wrong" with scenarios {
  with_dataset(large_files(["a=1/b=1/x", "a=2/b=1/x", "b=1"]), () => {
    scenarios.main_host().edit_disk(disk => disk.denied = ["d/a=2"])
    gap = "1 path couldn't be surveyed, starting with a=2: access is denied"
    options = each("", "--json", "--keep b", "--keep c", "--exact c", "--same c=1,2")
    expect run_command("d --steps {options}")
      == CommandResult { exit_code: 3, stderr: "tinytables: no steps are listed, since {gap}\n" }
  })
}

test "there are no steps for a table that has its own log" with scenarios {
  with_dataset(logged_table, () => {
    options = each("", "--json", "--keep c", "--exact c", "--same c=1,2")
    expect run_command("d --steps {options} {tiny_sizes}") == refusal_for_log("_delta_log")
  })
}

test "a log that's a file is named ahead of keys that aren't found" with scenarios {
  with_dataset(
    [("team=BOS/a.parquet", 2), ("team=BOS/b.parquet", 3), ("team=BOS/.hoodie", 0)],
    () => {
      expect run_command("d --steps --keep club --exact jersey {tiny_sizes}")
        == refusal_for_log("team=BOS/.hoodie")
    },
  )
}

test "of several logs, the first in byte order is named" with scenarios {
  // A dash comes before a slash, though the survey enters a=x before a=x-y.
  (first, other) =
    each(("team=BOS/.hoodie", "team=LAL/_spark_metadata"), ("a=x-y/_spark_metadata", "a=x/.hoodie"))
  with_dataset(large_files(["team=BOS/a.parquet", "{first}/0", "{other}/0"]), () => {
    expect run_command("d --steps --json") == refusal_for_log(first)
  })
}

test "a log changes neither the report nor the exit code of an incomplete survey" with scenarios {
  with_dataset(logged_table, () => {
    for (path, size) in logged_table {
      write_file("plain/{path.replace("_delta_log", "_other")}", "x".repeat(size))
    }

    options = "-w team=BOS {tiny_sizes}"
    result = run_command("d {options}")
    expect result.exit_code == 0 and result == run_command("plain {options}")

    scenarios.main_host().edit_disk(disk => disk.denied = ["d/team=BOS"])
    expect run_command("d --steps").exit_code == 3
  })
}

table Extra      | name_on_disk: Str | is_log: Bool {
  delta          | "_delta_log"      | true
  spark          | "_spark_metadata" | true
  hudi           | ".hoodie"         | true
  backup         | "_delta_log.bak"  | false
  in_capitals    | "_DELTA_LOG"      | false
  with_prefix    | "._delta_log"     | false
  without_dot    | "hoodie"          | false
  parquet_footer | "_metadata"       | false
}

table Spot   | prefix: Str     | is_surveyed: Bool {
  top        | ""              | true
  partition  | "a=x/"          | true
  with_dash  | "a=x-y/"        | true
  no_data    | "old/empty/"    | true
  dotted     | ".old/"         | false
  unfinished | "a=x/_pending/" | false
}

test "steps are refused just if a surveyed folder holds a log" (
  extras: Set<(Spot, Extra)>,
  are_folders: Bool,
) with scenarios {
  placed = extras.keys().first_items(4)
  logs = placed.filter_map(((spot, extra)) => {
    if spot.is_surveyed and extra.is_log { "{spot.prefix}{extra.name_on_disk}" } else { none }
  })

  with_dataset([("a=x/1.csv", 1), ("a=x/2.csv", 1)], () => {
    for (spot, extra) in placed {
      write_file("d/{spot.prefix}{extra.name_on_disk}{if are_folders { "/0" } else { "" }}", "")
    }

    result = run_command("d --steps")
    if logs.sorted().first() is some(first) {
      expect result == refusal_for_log(first)
    } else {
      expect result.exit_code == 0 and result.stdout.contains("merge into")
    }
  })
}

test "there are no steps if a stray is where a folder is needed" with scenarios {
  files: List<(Text, Size)> = [
    ("season=2023/team=BOS/a.csv", 20),
    ("season=2024/team=BOS/a.csv", 20),
    ("team=BOS", 3),
  ]
  with_dataset(files, () => {
    expect run_command("d --steps --keep team {tiny_sizes}") == refusal(
      "no steps are listed, since the stray team=BOS is where season=2023/team=BOS/a.csv needs a folder"
    )
  })
}

test "there are no steps if a new name would be too long" with scenarios {
  long = "n".repeat(254)
  (paths, kept, too_long) = each(
    (["a=1/{long}", "a=2/{long}"], "", "{long}-2"),
    (["a=1/x.{long[..250]}", "a=2/y.{long[..250]}"], "", "merged-1.{long[..250]}"),
    (["{long}=/x", "{long}=/y.csv"], "{long}", "{long}=__HIVE_DEFAULT_PARTITION__"),
  )
  size = if too_long.starts_with("merged") { 1 } else { 20 }
  with_dataset(paths.map(path => (copy path, size)), () => {
    result = run_command("d --steps --keep '{kept}' {tiny_sizes}")
    expect result.exit_code == 2 and result.stdout == ""
    expect result.stderr.ends_with(" needs {too_long}, whose name would pass 255 bytes\n")
  })
}

test "a key that isn't found is named ahead of a stray in the way" with scenarios {
  with_dataset(large_files(["a=1/b=1/x", "a=2/b=1/x", "b=1"]), () => {
    expect run_command("d --steps --keep b").stderr.contains("the stray b=1 is")
    expect run_command("d --steps --keep b --exact c")
      == refusal("--exact: no folder has the key c")
  })
}
