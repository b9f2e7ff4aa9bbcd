#!/bin/sh
# Follows the README's example in a scratch folder, and checks that it prints what's shown there.
set -e
package=$PWD
scratch=$(mktemp -d)
trap 'rm -rf "$scratch"' EXIT

# Prints the README's one block of code in this language.
block() { sed -n "/^\`\`\`$1\$/,/^\`\`\`\$/p" "$package/README.md" | sed '1d;$d'; }

cd "$scratch"
ln -s "$package" healheap
eval "$(block sh)"
block stet > src/main.stet
stet run > "$scratch/printed"
block text | diff - "$scratch/printed"
