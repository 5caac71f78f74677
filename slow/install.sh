#!/bin/sh
# Adds the package to a new program, as a user would, and releases that. A release checks the
# generic code for the program's own kinds of token, which `stet prove` here can't do.
set -eu

package=$PWD
project=$(mktemp -d)
trap 'rm -rf "$project"' EXIT
cd "$project"
stet new . tool empty

stet add "$package" local/passages > added.txt 2>&1 || { cat added.txt; exit 1; }
if grep -E 'unproved|panic|may not terminate' added.txt; then
  echo "adding the package shouldn't warn of any panic or endless loop"
  exit 1
fi

cat > src/main.stet <<'END'
import local/passages { PassageIndex }
import time { Date }

type Tree = leaf(Int) | node(List<Tree>)

fn count_answers<Token: Key + Copy + Owned>(notice: Token, borrowed: Token) -> Int {
  var index = PassageIndex<Token>.new(guaranteed_length: 1)
  index.declare_boilerplate([notice])
  document = index.add("book", Date { year: 2001, month: 1, day: 1 }, [notice])
  index.extend(document, [borrowed])
  tokens = index.tokens_of(document) else []
  index.search(tokens).size
    + (index.compare(tokens, document) else []).size
    + index.overlaps(tokens).size
    + (index.overlaps_of(document) else []).size
}

fn main() {
  words = count_answers<Text>("a", "b")
  trees = count_answers<Tree>(:leaf(1), :node([:leaf(1)]))
  Console.print("{words} {trees}")
}
END

stet release
test "$(out/main)" = "5 5"
