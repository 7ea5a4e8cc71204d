#!/bin/sh
# Builds the library and its C callers, and runs their tests. It runs in the package's folder.
set -eu

stet build --lib c salvager.stet -o dist/c
for program in api_test loader; do
  cc -O2 -Wall -Wextra -Werror -iquote dist/c "hosts/c/$program.c" dist/c/libsalvager.a -pthread \
    -o "dist/$program"
done

dist/api_test
export LOADER="$PWD/dist/loader"
python3 -B -m unittest discover --start-directory hosts/c --pattern '*_test.py'
