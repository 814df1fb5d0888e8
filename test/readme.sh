#!/bin/sh
# Callers copy README.md's samples, so each has to keep to its depth limit, and print what the page
# shows below it.
set -eu
samples=tmp/readme
rm -rf "$samples"
mkdir -p "$samples"

awk -v samples="$samples" '
  /^```stet$/ { count++; file = samples "/sample" count ".stet"; next }
  /^```text$/ { file = samples "/sample" count ".txt"; next }
  /^```$/     { file = "" }
  file        { sub("^import local/", "import "); print > file }
' README.md

for sample in "$samples"/*.stet; do
  if grep -E '\.(apply|apply_with_edits|replay)\(' "$sample" | grep -v depth_limit; then
    echo "these calls in README.md pass no depth limit"
    exit 1
  fi

  stet run "$sample" | diff "${sample%.stet}.txt" -
done
