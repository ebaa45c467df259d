#!/bin/sh
# Tests the output and exit codes of the built program, $PROGRAM. It runs in an empty folder.
set -eu

# Runs a command, saves what it prints in the files out and err, and checks its exit code.
expect_exit() {
  expected_code=$1
  shift
  code=0
  "$@" > out 2> err || code=$?
  if [ "$code" != "$expected_code" ]; then
    echo "$*: expected exit code $expected_code, but got $code: $(cat err)"
    exit 1
  fi
}

expect_text() {
  grep -qF -- "$2" "$1" || { echo "expected '$2' in $1, but got: $(cat "$1")"; exit 1; }
}

mkdir -p d/season=2024
printf rows > d/season=2024/a.parquet
expect_exit 0 "$PROGRAM" d
expect_text out '1 data file, 4 B'

expect_exit 2 "$PROGRAM" missing
expect_text err 'no such file or folder'

expect_exit 0 "$PROGRAM" --help
expect_text out usage

# The dataset may be named through a link, and options may come first.
ln -s d latest
printf 'season = 2024\n' > asked
expect_exit 0 "$PROGRAM" --target 1MiB -q asked latest/
expect_text out '1 data file, 4 B'

# Neither rows nor anything else is touched: reading the file would bring its access time forward.
touch -a -d 2001-01-01 d/season=2024/a.parquet
state() { find d -type f -printf '%p %s %A@ %T@ %C@\n'; }
before=$(state)
expect_exit 0 "$PROGRAM" d
[ "$(state)" = "$before" ]

# Opening the pipe would hang, and following the link would loop.
mkfifo d/season=2024/pipe
ln -s .. d/season=2024/loop
python3 -c 'import socket; socket.socket(socket.AF_UNIX).bind("d/season=2024/sock")'
expect_exit 3 timeout 20 "$PROGRAM" d
expect_text out 'season=2024/loop  a symbolic link'
expect_text out 'season=2024/pipe  not a regular file'
expect_text out 'season=2024/sock  not a regular file'

# Names that aren't UTF-8 stay apart, and a sparse file counts at its full length.
for byte in '\376' '\377'; do
  folder=$(printf "raw/team=$byte")
  mkdir -p "$folder"
  truncate -s 3G "$folder/a"
done
expect_exit 0 "$PROGRAM" raw
expect_text out '2 data files, 6.0 GiB, 2 partitions'

# A report that can't be written is an error.
expect_exit 2 sh -c '"$PROGRAM" raw > /dev/full'
