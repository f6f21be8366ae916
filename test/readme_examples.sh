#!/bin/sh
# Each program in README.md runs in a new host, and prints the `text` block that follows it.
set -eu

package=$PWD
scratch=$(mktemp -d)
trap 'rm -rf "$scratch"' EXIT
cd "$scratch"

awk '
  /^```stet$/ { kind = "stet"; program = ""; next }
  /^```text$/ { kind = "text"; count += 1; printf "%s", program > (count ".program"); next }
  /^```$/ { kind = "" }
  kind == "stet" { program = program $0 "\n" }
  kind == "text" { print > (count ".expected") }
' "$package/README.md"

stet new host tool empty
cd host
stet add "$package" vm/guestregs

for program in ../*.program; do
  cp "$program" src/main.stet
  stet run > ../printed
  diff "${program%.program}.expected" ../printed
done
