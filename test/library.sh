#!/bin/sh
# Adds the library to a program of someone else's, in an empty folder, and calls it from there.
set -e

stet new . tool empty
stet add "$(dirname "$0")/../src" travel/support

cat > src/main.stet <<'END'
import travel/support
import travel/support/workshop { Workshop }

fn main() { Console.print("{support.allocate(Workshop { budget: 100 }, []).plan.cash_left}") }
END

stet run > out
echo 100 | diff - out
