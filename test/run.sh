#!/bin/sh
# Tests the output and exit codes of the built program, $PROGRAM. It runs in an empty folder.
set -eu

# Runs a command, saves what it prints in the files out and err, and checks its exit code.
expect_exit() {
  expected_code=$1
  shift
  code=0
  "$@" > out 2> err || code=$?
  if [ "$code" != "$expected_code" ]; then
    echo "$*: expected exit code $expected_code, but got $code: $(cat err)"
    exit 1
  fi
}

expect_text() {
  grep -qF -- "$2" "$1" || { echo "expected '$2' in $1, but got: $(cat "$1")"; exit 1; }
}

printf 'note: text(40)\nid: u16\n' > fields
printf 'note,id\n,1\n,2\n,3\n"a, b",4\n' > sample.csv
expect_exit 0 "$PROGRAM" plan fields sample.csv --out new/plan
diff out new/plan/savings.txt

expect_exit 0 "$PROGRAM" read new/plan/layout.json new/plan/records.bin
diff sample.csv out

head -c 40 new/plan/records.bin > short.bin
expect_exit 1 "$PROGRAM" read new/plan/layout.json short.bin
expect_text err 'damaged'

expect_exit 2 "$PROGRAM" plan fields missing --out new/plan
expect_text err 'no such file or folder'

# The records fit under this limit on a file's size, but layout.json doesn't.
seq -f 'f%g: u8' 30 > wide.fields
for value in 1 2; do
  { seq -f 'f%g' 30 | paste -sd, -; seq 30 | sed "s/.*/$value/" | paste -sd, -; } > $value.csv
done
expect_exit 0 "$PROGRAM" plan wide.fields 1.csv --out limited
cp -R limited before
(ulimit -f 1; expect_exit 2 "$PROGRAM" plan wide.fields 2.csv --out limited)
expect_text err 'limited/layout.json: '
diff -r before limited

mkdir linked
ln -s records.bin linked/layout.json
expect_exit 2 "$PROGRAM" plan fields sample.csv --out linked
expect_text err 'linked/layout.json and linked/records.bin are the same file'

# Wherever an output's name leads, a plan that succeeds leaves just the files that it should.
outputs='layout.json records.bin savings.txt'
for name in $outputs; do
  for target in $outputs other; do
    for start in empty planned; do
      folder=$name-$target-$start
      if [ $start = empty ]; then mkdir "$folder"; else cp -R new/plan "$folder"; fi
      rm -f "$folder/$name"
      ln -s "$target" "$folder/$name"
      if [ "$target" = other ]; then
        expect_exit 0 "$PROGRAM" plan fields sample.csv --out "$folder"
      elif ! "$PROGRAM" plan fields sample.csv --out "$folder" > out 2> err; then
        expect_text err "tails: $folder/"
        continue
      fi
      for output in $outputs; do cmp "new/plan/$output" "$folder/$output"; done
    done
  done
done

# A link may lead anywhere inside the folder, where the file stays private, but not outside it.
umask 022
for name in $outputs; do
  for target in sub/../sub/file "$PWD/private/sub/file" ../outside; do
    rm -rf private before
    cp -R limited private
    mkdir private/sub
    (cd private; mv "$name" "$target"; ln -s "$target" "$name"; chmod 600 $outputs)
    cp -R private before
    if [ "$target" = ../outside ]; then
      expect_exit 2 "$PROGRAM" plan fields sample.csv --out private
      diff -r before private
      cmp "limited/$name" outside
    else
      expect_exit 0 "$PROGRAM" plan fields sample.csv --out private
      cmp "new/plan/$name" private/sub/file
      [ "$(find private -type f -perm 600 | wc -l)" -eq 3 ]
      [ "$(find private -type f | wc -l)" -eq 3 ]
    fi
  done
done

expect_exit 0 "$PROGRAM" --help
expect_text out usage
