#!/usr/bin/env bash
# Checks that a program which would copy a registry doesn't compile. A copy issues the same offsets
# as its original, so each would read the other's later spans as the wrong text.
set -eu

mkdir -p tmp
folder=$(mktemp -d tmp/no_copies.XXXXXX)
trap 'rm -rf "$folder"' EXIT
failures=0

# Checks the program on standard input, and leaves what stet said in $report.
compiles() {
  cat > "$folder/program.stet"
  report=$(stet check "$folder/program.stet" 2>&1)
}

fail() {
  echo "FAILED: $1"
  failures=$((failures + 1))
}

# The program on standard input has to get just one error, which has this code.
expect_refused() {
  local name=$1 code=$2
  if compiles; then
    fail "$name: it compiles"
  elif [[ $(grep -o ': error: [a-z-]*' <<< "$report") != ": error: $code" ]]; then
    fail "$name: expected just $code, but stet said: $report"
  fi
}

expect_refused "using a registry after storing it in a lexer" use-after-move <<'END'
import spans { Registry }

type Lexer { sources: Registry<Text> }

fn main() {
  var sources = Registry<Text>.new()
  file = sources.add("twice!(c)", "main.src")
  var lexer = Lexer { sources }
  expansion = lexer.sources.add("c + c", "twice!", origin: file)
  _ = sources.add("let b = 2", "other.src")
  Console.print("{sources.label(expansion)}: {sources.text(expansion)}")
}
END

exit $((failures > 0))
