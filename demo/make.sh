#!/bin/sh
# Makes an untidy dataset in the new folder $1. Its files are sparse, so it takes almost no room.
set -e
mkdir "$1"
cd "$1"

add() { mkdir -p "$1" && truncate -s "$3" "$1/$2"; }

for season in 2023 2024; do
  for team in BOS DEN LAL; do
    for game in $(seq 20); do
      for quarter in 1 2 3 4; do
        add "season=$season/team=$team/game=$game" "q$quarter.parquet" "$((200 + game * 10))K"
      done
    done
  done
done

touch _SUCCESS
add team=DEN/season=2024/game=21 q1.parquet 300K
add season=2024/team=bos/game=07 overtime.parquet 90K
add season=2024 backfill.parquet 12M
add season=2023/team=LAL/game=3/retry=1 q4.parquet 230K
