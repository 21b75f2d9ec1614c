#!/bin/sh
# Tests the output and exit codes of the built program, $PROGRAM. It runs in an empty folder.
set -eu

# Runs a command, saves what it prints in the files out and err, and checks its exit code.
expect_exit() {
  expected_code=$1
  shift
  code=0
  "$@" > out 2> err || code=$?
  if [ "$code" != "$expected_code" ]; then
    echo "$*: expected exit code $expected_code, but got $code: $(cat err)"
    exit 1
  fi
}

expect_text() {
  grep -qF -- "$2" "$1" || { echo "expected '$2' in $1, but got: $(cat "$1")"; exit 1; }
}

cat > in <<'END'
host laptop
host gate
session edge from laptop to gate -L 5432:localhost:5432
END
expect_exit 0 "$PROGRAM" list in
expect_text out 'laptop:5432  gate:5432'

expect_exit 0 "$PROGRAM" draw in --close edge -o picture.svg
expect_text picture.svg 'edge · closes'

# The picture is well-formed XML whatever the names are, and is still made if something is flagged.
cat >> in <<'END'
session <&'"]]> from laptop to gate -L 5432:localhost:80
END
expect_exit 1 "$PROGRAM" draw - < in
expect_text err '-:4: duplicate listener'
python3 -c 'import xml.dom.minidom; xml.dom.minidom.parse("out")'

# The list is never overwritten, however it's read and whichever of its names --out has.
cp in kept
ln -s in soft
ln in hard
for command in draw list; do
  for source in in soft hard /dev/stdin -; do
    for name in in ./in soft hard; do
      expect_exit 2 "$PROGRAM" $command $source -o $name < in
      expect_text err 'would overwrite the list'
      cmp $name kept
    done

    # Another file is replaced, even if it has the same contents.
    cp in other
    expect_exit 1 "$PROGRAM" $command $source -o other < in
    expect_text other 'port taken'
  done
done

expect_exit 2 "$PROGRAM" list missing
expect_text err 'no such file or folder'

expect_exit 0 "$PROGRAM" --help
expect_text out usage
