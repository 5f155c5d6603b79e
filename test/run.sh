#!/bin/sh
# Tests the output and exit codes of the built program, $PROGRAM. It runs in an empty folder.
set -eu

# Runs a command, saves what it prints in the files out and err, and checks its exit code.
expect_exit() {
  expected_code=$1
  shift
  code=0
  "$@" > out 2> err || code=$?
  if [ "$code" != "$expected_code" ]; then
    echo "$*: expected exit code $expected_code, but got $code: $(cat err)"
    exit 1
  fi
}

expect_text() {
  grep -qF -- "$2" "$1" || { echo "expected '$2' in $1, but got: $(cat "$1")"; exit 1; }
}

mkdir -p rides/us/nyc
echo 'fee = 3' > rides/us/nyc/jfk.conf
echo 'fee = 3' > 'rides/us/nyc/la guardia.conf'
expect_exit 0 "$PROGRAM" rides
expect_text out 'Would save 1 of 2 setting lines'

ln -s nyc rides/us/alias
expect_exit 2 "$PROGRAM" rides
expect_text err 'rides/us/alias'
rm rides/us/alias

mkfifo rides/pipe.conf
expect_exit 2 "$PROGRAM" rides
expect_text err 'rides/pipe.conf'
rm rides/pipe.conf

# A folder inside the tree is refused, however it's reached.
touch rides/us.conf
ln -s rides/us/nyc linked
expect_exit 2 "$PROGRAM" linked --write
expect_text err 'rides/us.conf. Run hoist on the top of the tree.'
expect_exit 2 sh -c 'cd linked && "$PROGRAM" . --write'
expect_text err 'rides/us.conf. Run hoist on the top of the tree.'
rm rides/us.conf

# This folder's name is too long for it to have a file beside it.
longest=$(printf '%0255d' 0)
cp -R rides/us "$longest"
expect_exit 0 "$PROGRAM" "$longest"

access_of() { ls -ln "$1" | awk '{ print substr($1, 1, 10), $3, $4 }'; }

# A changed file keeps its mode, owner and group, and a new one takes them from its pattern.
chmod 640 rides/us/nyc/jfk.conf
if [ "$(id -u)" = 0 ]; then chown 70:80 rides/us/nyc/jfk.conf; fi
wanted=$(access_of rides/us/nyc/jfk.conf)
for mask in 022 027 077; do
  cp -Rp rides "$mask"
  (umask "$mask"; expect_exit 0 "$PROGRAM" --write "$mask")
  expect_text "$mask/us/nyc.conf" 'fee = 3'
  test ! -s "$mask/us/nyc/jfk.conf"
  test "$(access_of "$mask/us/nyc/jfk.conf")" = "$wanted"
  test "$(access_of "$mask/us/nyc.conf")" = "$wanted"
done

expect_exit 2 "$PROGRAM" missing
expect_text err 'no such file or folder'

expect_exit 0 "$PROGRAM" --help
expect_text out usage
expect_text out --prune
