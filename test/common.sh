# What the scripts here share. It has no #! line, so it isn't run as a test itself.

demo=$(dirname "$0")/../demo

# A script may change these two.
rules=$demo/rules.json
sale_time=2027-01-07T06:00:00+01:00

fishlots() { "$PROGRAM" --rules "$rules" --at "$sale_time" "$@"; }

# expect_exit CODE ARGUMENT... runs the command, and fails unless it exits with that code.
expect_exit() {
  expected=$1
  shift
  code=0
  fishlots "$@" || code=$?
  [ "$code" = "$expected" ] || { echo "exit code $code, not $expected, for: $*" >&9; exit 1; }
}

# That message goes here, so that it's seen even if the command's errors are redirected.
exec 9>&2

# Prints a log of this many fish. A few have an unreadable temperature, so the exit code is 1.
night() { awk -v count="$1" -f "$demo/night.awk"; }

# The same, without those few.
readable_night() { night "$1" | grep -v ERR; }

rules_in_landing_order() { sed 's/"species"/"sale_order": "landing", &/' "$demo/rules.json"; }
