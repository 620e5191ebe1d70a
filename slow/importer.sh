#!/bin/sh
# Proves a program that uses README.md's way to forbid panics. Run it from the package's folder.
# It takes a few minutes, and the package's own proof doesn't show that it passes.

set -eu
package=$PWD
folder=$(mktemp -d)
trap 'rm -rf "$folder"' EXIT
cd "$folder"
stet new . tool empty > /dev/null
stet add "$package" local/totals > /dev/null

printf 'import local/totals { Totals, parse_path }\n\nmust only panic explicitly\n' > src/main.stet

# Each call gets a function, so that a failure names it. README.md says why `remove` and `rename`
# are left out.
count=0
while read -r call; do
  count=$((count + 1))
  cat >> src/main.stet <<END

fn call_$count(edit totals: Totals, path: [Text], a: Int, b: Int) -> Bool {
  claim never panics

  $call
  a == b
}
END
done <<'END'
totals.state(path, a) catch _ { return false }
totals.state_range(path, a, b) catch _ { return false }
totals.state_rounded(path, a, b) catch _ { return false }
totals.list(path) catch _ { return false }
totals.close(path) catch _ { return false }
totals.withdraw(path)
totals.reopen(path)
if totals.amount(path).least() == a or totals.figure(path) is none { return false }
if totals.remainder(path).least == a or totals.unexplained(path) == b { return false }
if totals.is_listed(path) or totals.is_closed(path) { return totals.children(path).is_empty() }
for line in path { totals.list(parse_path(line)) catch _ { return false } }
END

printf '\nfn main() {\n  var totals = Totals.new()\n' >> src/main.stet
for number in $(seq "$count"); do
  printf '  _ = call_%s(edit totals, ["North"], 10, Env.args().size)\n' "$number" >> src/main.stet
done
printf '}\n' >> src/main.stet
stet prove --thorough
