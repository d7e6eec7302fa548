#!/bin/sh
# A caller can't pass on what came of reading a capacity without dealing with a mistyped one.
set -e

mkdir -p tmp
caller=tmp/mistyped.stet

# Runs a program in which a plant with a supply of 5,000 has one edge, with this capacity.
run_with() {
  cat > "$caller" <<END
import gainflow { Fraction, Network }

fn main() {
  var network = Network()
  (plant, city) = (network.add_node(Fraction(5000)), network.add_node())
  _ = network.add_edge(plant, city, capacity: $1, multiplier: Fraction(1))
  Console.print("{gainflow.maximize(network, city).delivered()} delivered")
}
END
  stet run "$caller" > "$caller.out" 2>&1
}

wrong() { cat "$caller.out"; echo "$1"; exit 1; }

run_with 'Fraction.read("1000") else return' && grep -x "1000 delivered" "$caller.out" ||
  wrong "a capacity that was read should hold"

for capacity in 'Fraction.read("1,000")' 'Fraction.read("1e3")' 'Fraction.read("")'; do
  ! run_with "$capacity" && grep -F "Fraction?" "$caller.out" ||
    wrong "a capacity of $capacity shouldn't build"
done

rm "$caller"
