#!/bin/sh
# Starts Chromium for test/play.sh, with its profile in tmp/play-profile, whichever is asked for.
for argument; do
  shift
  case $argument in
    --user-data-dir=*) argument="--user-data-dir=$(dirname "$0")/../tmp/play-profile" ;;
  esac
  set -- "$@" "$argument"
done
exec chromium "$@"
