#!/bin/sh
# Makes up all 9,999 strays, and checks that each is unchanged, can be played and can be made sure of
# by counting. That's too slow for the gate, so run it after a change to site/src/rules, or a move to
# a newer Stet.
#
#     slow/strays.sh         as native code
#     slow/strays.sh --js    as the JavaScript that the page runs, which is much slower
set -e
cd "$(dirname "$0")/.."

# The gate would run a .tests file that was kept in slow/, so this one only lasts for the run.
mkdir -p tmp
tests=tmp/strays_$$.tests
trap 'rm -f "$tests"' EXIT
cat > "$tests" <<'END'
import ../site/src/rules/pins
import ../site/src/rules/rivals
import ../site/src/rules/strays

test "every stray is unchanged, and can be played" {
  set_time_limit(60m)
  pins.expect_unchanged_and_playable(each(0..100))
}

test "asking and counting by turns makes sure of every stray" {
  set_time_limit(60m)
  hundred = each(0..100)
  for number in max(1, hundred * 100)..hundred * 100 + 100 {
    expect rivals.notebook_when_sure(strays.stray(number)).size <= 50
  }
}
END

stet test "${1:---optimized}" "$tests"
