# Moves a script into a new project that has added the package, as README.md says to.

package=$PWD
project=$(mktemp -d)
trap 'rm -rf "$project"' EXIT
cd "$project"
mkdir src
head -n 1 "$package/package.stet" > package.stet
stet add "$package" dtn/contacts

# Releases the program that's on standard input, and checks that it prints this.
expect_release() {
  cat > src/main.stet
  stet release > release.log 2>&1 || { cat src/main.stet release.log; exit 1; }
  printed=$(out/main)
  test "$printed" = "$1" || { cat src/main.stet; echo "printed $printed, and not $1"; exit 1; }
}

# Releases a program that begins with a demand, runs some lines, and expects a condition to be true.
expect_strict_release() {
  expect_release true <<END
$1

import dtn/contacts

fn main() {
  now = Moment.epoch()
  bundle = contacts.Bundle { source: "a", destination: "b", created: now, size: 1 }
  var network = contacts.Network()
  $2
  Console.print("{bundle.size == 1 and $3}")
}
END
}
