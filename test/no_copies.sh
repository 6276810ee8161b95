#!/usr/bin/env bash
# Checks that a program which would copy a registry doesn't compile. A copy issues the same offsets
# as its original, so each would read the other's later spans as the wrong text.
set -eu

mkdir -p tmp
folder=$(mktemp -d tmp/no_copies.XXXXXX)
trap 'rm -rf "$folder"' EXIT
failures=0

# Checks the program on standard input, and leaves what stet said in $report.
compiles() {
  cat > "$folder/program.stet"
  report=$(stet check "$folder/program.stet" 2>&1)
}

fail() {
  echo "FAILED: $1"
  failures=$((failures + 1))
}

# The program on standard input has to get just one error, which has this code.
expect_refused() {
  local name=$1 code=$2
  if compiles; then
    fail "$name: it compiles"
  elif [[ $(grep -o ': error: [a-z-]*' <<< "$report") != ": error: $code" ]]; then
    fail "$name: expected just $code, but stet said: $report"
  fi
}

expect_refused "using a registry after storing it in a lexer" use-after-move <<'END'
import spans { Registry }

type Lexer { sources: Registry<Text> }

fn main() {
  var sources = Registry<Text>.new()
  file = sources.add("twice!(c)", "main.src")
  var lexer = Lexer { sources }
  expansion = lexer.sources.add("c + c", "twice!", origin: file)
  _ = sources.add("let b = 2", "other.src")
  Console.print("{sources.label(expansion)}: {sources.text(expansion)}")
}
END

expect_refused "adding to a registry that was lent for reading" move-borrowed <<'END'
import spans { Registry, Span }

fn expand(sources: Registry<Text>) -> Span {
  var mine = sources
  mine.add("c + c", "twice!")
}

fn main() {
  var sources = Registry<Text>.new()
  expansion = expand(sources)
  _ = sources.add("let b = 2", "other.src")
  Console.print("{sources.label(expansion)}: {sources.text(expansion)}")
}
END

# Prints a module that declares the function $2, in which Held means the type $1.
module_for() {
  cat <<END
import spans { Registry }

pub type Held = $1
pub data Lexer { sources: Registry<Text> }
pub data Pair { first: Held, second: Held }
pub type Stage = idle | reading(Registry<Text>)

pub fn $2
END
}

holders=(
  'Registry<Text>'
  'Registry<Int>'
  'Lexer'
  'Stage'
  'List<Registry<Text>>'
  'Map<Text, Lexer>'
  '(Registry<Text>, Int)'
  'Registry<Text>?'
  'Box<Registry<Text>>'
  'Registry<Registry<Text>>'
)

# Each line is a way to get two values from one, after the error that has to refuse it.
while read -r code way; do
  # With a type that can be copied it has to compile, so nothing else is wrong with it.
  compiles < <(module_for Text "$way") || fail "$way: with Text, stet said: $report"
  for holder in "${holders[@]}"; do
    expect_refused "$way with $holder" "$code" < <(module_for "$holder" "$way")
  done
done <<'END'
unmet-trait     on_purpose(held: Held) -> Held { var twin = copy held; twin }
unmet-trait     by_generic_code(take held: Held) -> List<Held> { List.filled(2, held) }
unmet-trait     out_of_a_frozen(shared_one: Frozen<Held>) -> Held { shared_one.into_owned() }
move-borrowed   by_returning_a_loan(held: Held) -> Held { held }
move-borrowed   by_assigning_a_loan(edit mine: Held, held: Held) { mine = held }
move-borrowed   by_giving_a_loan_away(edit all: List<Held>, held: Held) { all.push(held) }
take-needed     out_of_a_list(all: [Held]) -> Held { all[0] }
take-needed     out_of_a_record(pair: Pair) -> Held { pair.first }
borrow-conflict by_storing_twice(take held: Held) -> Pair { Pair { first: held, second: held } }
use-after-move  by_using_later(edit all: List<Held>, take held: Held) -> Held { all.push(held); held }
borrow-conflict by_reading_across_a_change(edit pair: Pair, take new: Held, look: fn(Held)) { before = pair.first; pair.first = new; look(before) }
END

exit $((failures > 0))
