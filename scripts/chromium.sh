#!/bin/sh
# Starts Chromium for test/play.sh, with a profile that lasts until stet clears the script's TMPDIR.
# screenshots.mjs removes its own as soon as it has killed Chromium, whose network and storage
# processes go on writing for a few milliseconds. That removal then fails with ENOTEMPTY.

# The flag is replaced, since Debian's launcher reorders flags, and a second one would lose.
for argument; do
  shift
  case $argument in --user-data-dir=*) argument="--user-data-dir=$(mktemp -d)" ;; esac
  set -- "$@" "$argument"
done

exec chromium "$@"
