#!/bin/sh
# Adds the library to an empty project, and runs the example and the command there.
set -eu

project=$(cd "$(dirname "$0")/.." && pwd)
stet new user tool empty
cd user
stet add "$project" county/covenant

use_as_main() { sed 's#^import covenant#import county/covenant#' "$project/$1" > src/main.stet; }

use_as_main examples/library.stet
stet run src/main.stet > out
printf '%s\n' '101: 197.000 acres, 5 sites' '205: 3.000 acres, 0 sites' \
  '  division of 2024-01-01 on 205' '  house of 2026-01-01 on A1/2031' \
  'New agreements: 15 years' 'A1: 10 years' '205 has changed' | diff - out

# Whatever the command can do, the library's users can too.
use_as_main src/main.stet
stet needs --fix
stet run src/main.stet -- "$project/examples/valley.txt" --on 2027-01-07 > out
diff "$project/examples/valley.out" out
