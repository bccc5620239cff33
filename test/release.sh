#!/bin/sh
# An importer's release proves some of the package's claims again, and may refuse what the package's
# own proof accepts. A build proves none, so only a release shows that the package can be shipped.
set -e
. test/support/project.sh

expect_release 0 <<'END'
import dtn/contacts { Network }

fn main() { Console.print("{Network().inferred_contacts().size}") }
END
