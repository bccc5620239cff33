#!/bin/sh
# Releases each of README.md's examples in a new project. Run it from the package's folder.
set -e
. test/support/project.sh

# Prints the example of README.md that has this number.
example() {
  awk -v wanted="$1" '/^```/ { is_inside = /stet/ && ++count == wanted; next } is_inside' \
    "$package/README.md"
}

# Each example prints what the comments on its Console.print lines say.
for number in $(seq "$(grep -c '^```stet' "$package/README.md")"); do
  said=$(example "$number" | sed -n 's|.*Console.print.*  // ||p' | sed 's/, and then /\n/g')
  example "$number" | expect_release "$said"
done

example 1 | sed 's/network.route(/network.route_with_inferred(/' |
  expect_release 2027-01-07T06:20:30.000Z
