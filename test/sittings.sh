#!/bin/sh
# A smaller run of the test at full size, which takes too long to be here.
set -eu

ITEMS=3000 exec "$(dirname "$0")/../slow/fifty-thousand.sh"
