#!/bin/sh
# Builds the library for C, and runs the C programs. It runs in the package's folder.
set -e

stet build --lib c lazysort.stet -o dist/c

# Takes a program's name, and its folder if that isn't hosts/c.
compile() {
  cc -O2 -Wall -Wextra -iquote dist/c "${2:-hosts/c}/$1.c" dist/c/lazysort_rt.c \
    dist/c/liblazysort.a -pthread -o "dist/$1"
}

awk '/^```/ { if (inside) exit; inside = 1; next } inside' README.md >dist/example.c
compile example dist
shown=$(dist/example)
test "$shown" = "$(printf '%s\n' art music)"

# They run side by side, and each is waited for even if another has failed.
running=
for program in tests memory history large refresh restarts blocks; do
  compile $program && dist/$program &
  running="$running $!"
done
failures=0
for process in $running; do wait "$process" || failures=$((failures + 1)); done
test $failures = 0

compile browse
work=$(mktemp -d)
trap 'rm -r "$work"' EXIT

# Takes the exit code and then the arguments. The expected output comes from standard input.
expect_browse() {
  wanted_code=$1
  shift
  code=0
  dist/browse "$@" >"$work/out" 2>"$work/errors" || code=$?
  diff - "$work/out"
  test "$code" = "$wanted_code"
}

# Takes arguments that the demo refuses with one line.
expect_refusal() {
  expect_browse 2 "$@" </dev/null
  test "$(wc -l <"$work/errors")" -eq 1
}

mkdir "$work/empty" "$work/few"
for name in also small .hidden; do printf 1 >"$work/few/$name"; done
printf 12345 >"$work/few/big"
printf '%s\n' also small big | expect_browse 0 "$work/few"
printf '%s\n' also big small | expect_browse 0 "$work/few" 1 4
expect_browse 0 "$work/few" 2 </dev/null
expect_browse 0 "$work/empty" </dev/null
expect_refusal
expect_refusal "$work/few" 0
expect_refusal "$work/few" x
expect_refusal "$work/missing"

# This folder has several pages, and a file that can't be read, which is reported once.
mkdir "$work/folder"
for number in $(seq 10 32); do head -c $((50 - number)) /dev/zero >"$work/folder/f$number"; done
ln -s nowhere "$work/folder/broken"

expect_with_broken_link() {
  expect_browse "$@"
  echo "broken: No such file or directory" | diff - "$work/errors"
}

printf 'f%s\n' $(seq 32 -1 23) | expect_with_broken_link 0 "$work/folder"
printf '%s\n' f12 f11 f10 broken | expect_with_broken_link 0 "$work/folder" 3 0
expect_with_broken_link 1 "$work/folder" 9 1 <<END
These comparisons are circular:
  f28 = f29
  f29 = f30
  f30 < f28
END

# A listing that can't be written is an error. Here the output is closed.
code=0
dist/browse "$work/folder" >&- 2>"$work/errors" || code=$?
test "$code" = 2
grep -q '^standard output: ' "$work/errors"
