#!/bin/sh
# Each example in README.md prints what its comments say.
set -e

mkdir -p tmp
example=tmp/readme.stet
count=$(grep -c '^```stet$' README.md)

for number in $(seq "$count"); do
  # Inside the package, it's imported by its own name.
  awk -v wanted="$number" '/^```/ { inside = /stet/ && ++seen == wanted; next } inside' README.md |
    sed 's|local/gainflow|gainflow|' > "$example"
  sed -n 's|.*Console.print(.*) *// ||p' "$example" > "$example.expected"
  stet run "$example" > "$example.out"
  diff "$example.expected" "$example.out" || { echo "example $number is wrong"; exit 1; }
done

rm "$example"
