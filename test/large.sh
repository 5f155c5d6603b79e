#!/bin/sh
# Hoists a large tree with the built program, and has awk work out every zone's settings before and
# after. Set CITIES to try a larger one: there are 4 countries, and 50 zones in each city.
set -eu
export LC_ALL=C

awk -v cities="${CITIES:-10}" 'BEGIN {
  srand(1)
  for (country = 0; country < 4; country++) for (city = 0; city < cities; city++) {
    folder = "rides/" country "/" city
    system("mkdir -p " folder)
    print "# the city default\nkey0 = " city % 3 > (folder ".conf")
    close(folder ".conf")
    for (zone = 0; zone < 50; zone++) {
      file = folder "/" zone ".conf"
      print "id = " file > file
      if (zone % 10 == 0) print "# @pin" > file
      print "# agreed for " file "\ncurrency = USD" > file
      for (key = 0; key < 40; key++) {
        if (key < 10 && rand() < 0.02) continue
        if (key % 4 == 0) print "# about key " key > file
        usual = key % 2 ? country : city % 3
        print "key" key " = " (rand() < 0.1 ? int(rand() * 5) : usual) > file
      }
      close(file)
    }
  }
}'

effective_settings() {
  find rides -path 'rides/*/*/*.conf' | awk -F/ '
    function load(file,  line, parts) {
      while ((getline line < file) > 0) {
        if (line !~ /^#/ && split(line, parts, " = ") == 2) value[parts[1]] = parts[2]
        if (line ~ /^unset /) delete value[substr(line, 7)]
      }
      close(file)
    }
    {
      split("", value)
      load("rides/" $2 ".conf"); load("rides/" $2 "/" $3 ".conf"); load($0)
      for (key in value) print $0, key, value[key]
    }' | sort
}

count_lines() { find rides -name '*.conf' -exec cat {} + | grep -c '^[a-z]'; }

note='^# Removed, as no zone used it: key0 = [0-2]$'
comments() { find rides -name '*.conf' -exec cat {} + | grep '^#' | grep -v "$note" | sort -u; }
pinned_lines() { find rides -path 'rides/*/*/*0.conf' -exec grep -H '^currency' {} + | sort; }

effective_settings > before
test -s before
comments >> before
pinned_lines >> before

# Hoists with the given options, and checks the zones, the report and that nothing is left to do.
hoist() {
  lines_before=$(count_lines)
  "$PROGRAM" rides --write "$@" > report
  effective_settings > after
  comments >> after
  pinned_lines >> after
  lines_after=$(count_lines)

  cmp before after
  test "$lines_after" -lt $((lines_before / 2))
  tr -d , < report | grep -q "^Saved $((lines_before - lines_after)) of $lines_before setting lines"
  "$PROGRAM" rides "$@" | grep -q '^Nothing to save'
}

unset_lines() {
  find rides -name '*.conf' -exec grep -H '^unset' {} + | sed 's/^rides.//; s/:unset/:/' | sort
}

cp -R rides original
hoist
test -z "$(unset_lines)"
more=$(tr -d , < report | sed -n '$s/^With --unset \([0-9]*\) more setting lines.*/\1/p')
promised=$((lines_after - more))

rm -r rides
mv original rides
hoist --unset
test "$lines_after" -eq "$promised"
unset_lines > added
test -s added
sed '1,/^New unset lines:$/d' report | cmp - added

# Adds cities whose files only repeat their country's, and checks --prune's list against the disk.
for country in 0 1 2 3; do
  echo 'region = west' >> "rides/$country.conf"
  for folder in rides/"$country"/*/; do
    mkdir "${folder%/}-copy"
    echo 'region = west' > "${folder%/}-copy.conf"
    echo "id = $folder" > "${folder%/}-copy/0.conf"
  done
done

all_files() { find rides -type f | sed 's/^rides.//' | sort; }

effective_settings > before
all_files > files_before
find rides -type d | sort > folders
"$PROGRAM" rides --prune --write > report
effective_settings | cmp - before
find rides -type d | sort | cmp - folders
all_files | comm -13 - files_before > deleted
test "$(grep -c -e '-copy.conf$' deleted)" -eq $((4 * ${CITIES:-10}))
sed '1,/^Deleted files:$/d' report | cmp - deleted
