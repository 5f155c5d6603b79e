#!/bin/sh
# Has strace fail the real system calls that give a changed file its owner, group and mode.
set -eu

if [ "$(id -u)" != 0 ] || ! strace -o /dev/null true; then
  echo 'this needs root and strace' > "$SKIP_FILE"
  exit 0
fi

zone=rides/us/nyc/jfk.conf
mkdir -p rides/us/nyc
echo 'fee = 5' > rides/us.conf
printf 'fee = 5\ntip = 1\n' > "$zone"
chown 70:80 "$zone"

state() { ls -A rides/us/nyc; stat -c '%u:%g %a' "$zone"; cat "$zone"; }

# Takes the zone's mode and the fault.
expect_stop() {
  chmod "$1" "$zone"
  state > before
  code=0
  strace -f -o /dev/null -e "inject=$2" "$PROGRAM" rides --write > out 2> err || code=$?
  if [ "$code" != 3 ] || [ -s out ] || ! grep -q "$zone" err || ! state | cmp -s - before; then
    echo "$2: the exit code was $code, and it left:" $(state) "$(cat err)"
    exit 1
  fi
}

for error in EIO EDQUOT; do
  for call in 2 1 1+; do expect_stop 600 "fchown:error=$error:when=$call"; done
  for call in 1 1+; do expect_stop 664 "fchmod:error=$error:when=$call"; done
done
