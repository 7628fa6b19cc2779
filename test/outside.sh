#!/bin/sh
# Adds the package to a new project, as the README says to, and runs its examples there. The
# package's own tests can't tell what another package isn't allowed to do.
set -e
package=$PWD
project=$(mktemp -d)
trap 'rm -rf "$project"' EXIT
cd "$project"
stet new . tool empty
stet add "$package" school/holes

# Runs the program on standard input, and compares what it prints with the first argument.
check() {
  sed 's|^import holes|import school/holes|' > src/main.stet
  stet run > printed
  printf '%s\n' "$1" | diff - printed
}

sed -n '/^```stet$/,/^```$/p' "$package/README.md" | grep -v '^```' | check '6 * ?0
width = 6
36'

# The demo prints there what it prints here.
check "$(cd "$package" && stet run demo/main.stet)" < "$package/demo/main.stet"

# Each kind of thing that the machine hands to an editor can be printed.
check "finished
list(list(boolean)) wrong_type(text)
binary(divide) division_by_zero
piece 4 isn't one of the program's holes" <<'END'
import holes { Machine, Options, Type }

fn main() {
  var m = Machine.new(Options { max_memory: 100_000 })
  nested: Type = :list(:list(:boolean))
  _ = m.line("marked", nested, m.text("no"))
  _ = m.line("stuck", :number, m.binary(m.number(1), :divide, m.number(0)))
  Console.print("{m.run()}")

  for hole in m.holes() {
    if hole.mark is some(mark) { Console.print("{hole.expected} {mark}") }
  }

  for calculation in m.faults() {
    if calculation.fault is some(fault) { Console.print("{calculation.operator} {fault}") }
  }

  m.fill(m.hole(), m.hole()) catch refusal { Console.print("{refusal}") }
}
END
