#!/bin/sh
# Adds the package to a new program, and runs the code that README.md tells its users to copy.

set -eu
package=$PWD
folder=$(mktemp -d)
trap 'rm -rf "$folder"' EXIT
cd "$folder"
stet new . tool empty > /dev/null
stet add "$package" local/totals > /dev/null

# Each example prints what its comments say.
awk '/^```/ { inside = ($0 == "```stet"); count += inside; next } inside { print > "example" count }' \
  "$package/README.md"
for example in example*; do
  mv "$example" src/main.stet
  sed -n 's|.*Console\.print.*  // ||p' src/main.stet > expected
  test -s expected
  stet run > printed
  diff expected printed
done

# The way to read a path gives the category that a line means, and none if a name is missing.
recipe=$(sed -n 's/.*To read one from a line, write `\([^`]*\)`.*/\1/p' "$package/README.md")
cat > src/main.stet <<END
import local/totals { Totals }

fn path_of(line: Str) -> List<Text> { $recipe }

fn main() {
  var hives = Totals.new()
  hives.state([], 1000)
  hives.state(path_of("North"), 400)
  hives.state(path_of("South/Bath"), 150)
  for line in "South/Bath\n\n".lines() {
    hives.remove(path_of(line)) catch _ { Console.print("refused") }
  }

  hives.state(path_of("North/"), 160) catch _ { Console.print("refused") }
  for path in [List<Text>(), ["North"], ["South"]] { Console.print("{hives.amount(path)}") }
}
END
printf '%s\n' refused refused '1000 (stated)' '400 (stated)' '0 to 600 (bounded)' > expected
stet run > printed
diff expected printed
