#!/bin/sh
# Does what README.md tells a user to do: adds the package to a new project, and ships each example.
# Each has to print what's shown below it.
. test/common/new-project.sh

# Prints the README's block of this kind and number, counted from 1.
block() {
  awk -v opening='```'"$1" -v wanted="$2" '
    $0 == "```" { inside = 0 }
    inside { print }
    $0 == opening { inside = (++seen == wanted) }
  ' "$package/README.md"
}

count=$(grep -c '^```stet$' "$package/README.md")
for number in $(seq "$count"); do
  block stet "$number" >src/main.stet
  stet release
  out/main >printed
  block text "$number" | diff printed -
done
