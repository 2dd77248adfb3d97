#!/bin/sh
# Tests the output and exit codes of the built program, $PROGRAM. It runs in an empty folder.
set -eu

# Runs a command, saves what it prints in the files out and err, and checks its exit code.
expect_exit() {
  expected_code=$1
  shift
  code=0
  "$@" > out 2> err || code=$?
  if [ "$code" != "$expected_code" ]; then
    echo "$*: expected exit code $expected_code, but got $code: $(cat err)"
    exit 1
  fi
}

expect_text() {
  grep -qF -- "$2" "$1" || { echo "expected '$2' in $1, but got: $(cat "$1")"; exit 1; }
}

mkdir -p g/readers g/stories
echo 'cath | cat' > g/dictionary.txt
echo 'soft | c>g | y' > g/changes.txt
echo 'y' > g/readers/ann.txt
echo 'Y gath' > g/stories/a.txt

expect_exit 0 "$PROGRAM" glossary g ann
expect_text out '* cath: cat  [soft c>g]'

cp -R "$(dirname "$0")/../example" example

# A link that works is followed. One that doesn't stops the run, even for a file that's optional.
for file in changes.txt endings.txt; do
  mv example/$file example/renamed.txt
  ln -s renamed.txt example/$file
  expect_exit 0 "$PROGRAM" order example ann

  for target in gone.txt gone/$file ../gone.txt dictionary.txt/$file $file; do
    rm example/$file
    ln -s $target example/$file
    for command in order glossary; do
      for reader in huw ann; do
        expect_exit 2 "$PROGRAM" $command example $reader
        expect_text err example/$file
      done
    done
  done

  rm example/$file
  mv example/renamed.txt example/$file
done

expect_exit 2 "$PROGRAM" glossary g ../dictionary
expect_text err '../dictionary: name the reader without its folder'

if [ -w /dev/full ]; then
  expect_exit 3 sh -c '"$PROGRAM" glossary g ann > /dev/full'
  expect_text err 'the output is incomplete'
fi

expect_exit 0 "$PROGRAM" --help
expect_text out usage
