#!/bin/sh
# Makes up all 9,999 strays, and checks that each is unchanged and can be played. That's too slow for
# the gate, so run it after a change to site/src/rules, or a move to a newer Stet.
#
#     slow/strays.sh         as native code
#     slow/strays.sh --js    as the JavaScript that the page runs, which is much slower
set -e
cd "$(dirname "$0")/.."

# The gate would run a .tests file that was kept in slow/, so this one only lasts for the run.
mkdir -p tmp
tests=tmp/strays_$$.tests
trap 'rm -f "$tests"' EXIT
cat > "$tests" <<'END'
import ../site/src/rules/pins

test "every stray is unchanged, and can be played" {
  set_time_limit(60m)
  pins.expect_unchanged_and_playable(each(0..100))
}
END

stet test "${1:---optimized}" "$tests"
