#!/bin/sh
# Tests the output and exit codes of the built program, $PROGRAM. It runs in an empty folder.
set -eu

# Runs a command, saves what it prints in the files out and err, and checks its exit code.
expect_exit() {
  expected_code=$1
  shift
  code=0
  "$@" > out 2> err || code=$?
  if [ "$code" != "$expected_code" ]; then
    echo "$*: expected exit code $expected_code, but got $code: $(cat err)"
    exit 1
  fi
}

expect_text() {
  grep -qF -- "$2" "$1" || { echo "expected '$2' in $1, but got: $(cat "$1")"; exit 1; }
}

mkdir -p g/readers g/stories
echo 'cath | cat' > g/dictionary.txt
echo 'soft | c>g | y' > g/changes.txt
echo 'y' > g/readers/ann.txt
echo 'Y gath' > g/stories/a.txt

expect_exit 0 "$PROGRAM" glossary g ann
expect_text out '* cath: cat  [soft c>g]'

# README.md shows this order.
expect_exit 0 "$PROGRAM" order "$(dirname "$0")/../example" ann
diff - out <<'END'
#  Known  Words  To learn  Story
1  90.6%     32         3  y-gath.txt
2  66.6%     15         5  fy-nant.txt
3  47.7%     44        21  mam-gu.txt
END

# README.md shows this short glossary.
expect_exit 0 "$PROGRAM" glossary "$(dirname "$0")/../example" ann fy-nant.txt --short
diff - out <<'END'
== fy-nant.txt: 66.6% known (10 of 15 words), 5 to learn

New words
  nant (after fy) = dant: tooth  [nasal d>n] | nant: stream
  brifo = brifo: to hurt
  at = at: to, towards
  deintydd = deintydd: dentist
  wrth = wrth: by, near

Probably known
  nant = nant: stream | dant: tooth  [nasal d>n]
END

# README.md shows this glossary of the example's endings.
cp -R "$(dirname "$0")/../example" example
echo 'Cysgodd y cathod wrth y tanau.' > example/stories/new.txt
expect_exit 0 "$PROGRAM" glossary example ann new.txt
diff - out <<'END'
== new.txt: 50.0% known (3 of 6 words), 3 to learn

New words
  wrth  ×1 at 1:18
    * wrth: by, near
  tanau  ×1 at 1:25
    * tân: fire  [+plural tân>tanau]
      tan: until  [+plural >au]

New endings
  cysgodd  ×1 at 1:1
    * cysgu: to sleep  [+past u>odd]
END

# README.md shows this entry, whose change the example's d calls for.
echo "D'ardd." > example/stories/new.txt
expect_exit 0 "$PROGRAM" glossary example ann new.txt --all
sed -n '/^Known$/,$p' out > known
diff - known <<'END'
Known
  'ardd (after d)  ×1 at 1:2
    * gardd: garden  [soft g>]
END

# A link that works is followed. One that doesn't stops the run, even for a file that's optional.
for file in changes.txt endings.txt; do
  mv example/$file example/renamed.txt
  ln -s renamed.txt example/$file
  expect_exit 0 "$PROGRAM" order example ann

  for target in gone.txt gone/$file ../gone.txt dictionary.txt/$file $file; do
    rm example/$file
    ln -s $target example/$file
    for command in order glossary; do
      for reader in huw ann; do
        expect_exit 2 "$PROGRAM" $command example $reader
        expect_text err example/$file
      done
    done
  done

  rm example/$file
  mv example/renamed.txt example/$file
done

expect_exit 2 "$PROGRAM" glossary g ../dictionary
expect_text err '../dictionary: name the reader without its folder'

if [ -w /dev/full ]; then
  expect_exit 3 sh -c '"$PROGRAM" glossary g ann > /dev/full'
  expect_text err 'the output is incomplete'
fi

expect_exit 0 "$PROGRAM" --help
expect_text out usage
