#!/bin/sh
set -e
# Each of README.md's two examples has to run as it's shown, in a program that adds the package, and
# print the text that follows it.
package=$(pwd)
work=$(mktemp -d)
trap 'rm -rf "$work"' EXIT

# Prints the nth block of a language.
block() {
  awk -v fence="\`\`\`$1" -v wanted="$2" '
    $0 == "```" { inside = 0 }
    inside { print }
    $0 == fence { inside = ++seen == wanted }
  ' "$package/README.md"
}

test "$(grep -c '^```stet$' README.md)" = 2
cd "$work"
stet new . tool empty
stet add "$package" ui/frost
for n in 1 2; do
  block stet $n > src/main.stet
  block text $n > expected.txt
  stet run > printed.txt
  diff expected.txt printed.txt
done
