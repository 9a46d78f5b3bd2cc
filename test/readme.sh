#!/bin/sh
# Runs each example in README.md, and checks that it prints what's shown below it. Callers copy the
# examples, so between them they have to show a client's bad price being refused by each call.
set -e
folder=tmp/readme
rm -rf $folder
mkdir -p $folder
trap 'rm -rf $folder' EXIT

awk -v folder=$folder '
  /^```stet$/ { file = folder "/example_" ++count ".stet"; next }
  /^```text$/ { file = folder "/example_" count ".txt"; next }
  /^```$/ { file = ""; next }
  file { sub("^import local/clusters", "import clusters"); print > file }
' README.md

for example in $folder/*.stet; do
  stet run "$example" > $folder/printed
  diff "${example%.stet}.txt" $folder/printed
  cat $folder/printed >> $folder/all
done

for call in search add amend; do
  grep -q "^$call: -1 isn't a price" $folder/all || {
    echo "no example refuses a price of -1 to $call"
    exit 1
  }
done
