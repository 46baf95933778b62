#!/bin/sh
# Builds the library for C, and runs the C programs. It runs in the package's folder.
set -e

stet build --lib c lazysort.stet -o dist/c

compile() {
  cc -O2 -Wall -Wextra -iquote dist/c "hosts/c/$1.c" dist/c/lazysort_rt.c dist/c/liblazysort.a \
    -pthread -o "dist/$1"
}

compile tests
dist/tests

compile large
dist/large
