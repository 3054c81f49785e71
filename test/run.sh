#!/bin/sh
# Runs the built program, $PROGRAM, on the example.
set -eu

example=$(dirname "$0")/../example
"$PROGRAM" "$example" papers > summary
grep -q '^221 .* B2 .* 21:00 island time$' summary

code=0
"$PROGRAM" missing papers 2> errors || code=$?
test "$code" = 2
grep -q 'no such file or folder' errors
