#!/bin/sh
# Applies --diff's output with patch and with git, and wants what --write leaves. Files are created,
# changed and deleted under names that have each byte, and sequences that are nearly UTF-8.
set -eu
export LC_ALL=C

if ! command -v patch > /dev/null || ! command -v git > /dev/null; then
  echo 'this needs patch and git' > "$SKIP_FILE"
  exit 0
fi

# Takes the odd part of the names, in printf's escapes.
add_country() {
  name=$(printf "s${1}o")
  mkdir -p "rides/$name/$name"
  for place in "$name" "$name/$name" other; do echo 'unit = km' > "rides/$name/$place.conf"; done
  echo 'fee = 1' >> "rides/$name/$name/$name.conf"
}

for byte in $(seq 1 46) $(seq 48 255); do add_country "\\$(printf %03o "$byte")"; done

# These are ã, ã and a stray byte, a cut character, an overlong one, a surrogate, and the character
# that stands for the byte E3 inside the program.
for bytes in '\303\243' '\303\243 \343' '\347\251' '\300\257' '\355\240\200' '\364\217\273\243'; do
  add_country "$bytes"
done

cp -R rides patched
cp -R rides applied
"$PROGRAM" rides --diff --prune --write > changes

(cd patched && patch -p1 --batch --quiet < ../changes)
diff -r rides patched

(cd applied && git init --quiet && git apply ../changes)
diff -r -x .git rides applied
