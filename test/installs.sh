#!/usr/bin/env bash
# Checks that a new project can add this package, and that README.md's first example runs there as
# shown. `stet add` can refuse a guard that `stet prove` accepts here, so only this would notice.
set -euo pipefail

package=$PWD
project=$(mktemp -d)
trap 'rm -rf "$project"' EXIT

# Prints the first of README.md's code blocks that's in the language $1.
first_block() {
  awk -v fence='```'"$1" 'inside && /^```/ { exit } inside; $0 == fence { inside = 1 }' \
    "$package/README.md"
}

stet new "$project/user" tool empty
cd "$project/user"
stet add "$package" local/spans
first_block stet > src/main.stet
stet run src/main.stet | diff - <(first_block text)
