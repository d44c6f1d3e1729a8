#!/bin/sh
# Starts Chromium for test/play.sh, with its profile in a folder that outlasts the screenshot tool.
# That tool deletes the profile that it names as soon as Chromium's main process ends. On a busy
# machine the other processes are still writing there, so it would fail with ENOTEMPTY.
for argument; do
  shift
  case $argument in
    # This is in the script's TMPDIR, which `stet test` clears afterward.
    --user-data-dir=*) argument=--user-data-dir=$(mktemp -d) || exit ;;
  esac
  set -- "$@" "$argument"
done
exec "$REAL_CHROMIUM" "$@"
