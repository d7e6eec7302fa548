# What the scripts that run a benchmark share. It has no #! line, so it isn't run as a test itself.
# A benchmark panics unless its answer passes the checks, which show that it's exact.

# Builds bench/NAME.stet, for `expect` to run.
build() {
  bench=tmp/$1-bench
  mkdir -p tmp
  stet build "bench/$1.stet" -o "$bench"
}

# The arguments are the seconds allowed, the answer, and then the benchmark's own.
expect() {
  seconds=$1 answer=$2
  shift 2
  [ -n "$answer" ] || { echo "$*: an empty answer would match anything"; exit 1; }
  timeout "$seconds" "$bench" "$@" > "$bench.out" || { echo "$*: no answer in $seconds s"; exit 1; }
  grep -F ", $answer" "$bench.out" || { cat "$bench.out"; echo "$*: expected $answer"; exit 1; }
}
