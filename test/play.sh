#!/bin/sh
# Starts the built server, opens its first screen in Chromium, and saves a picture in tmp/frames.png.
# It fails on a 500, or if the page is blank, or logs or throws an error.
# It's skipped if Chromium doesn't start. To have it fail instead, as in CI, remove --skip-without-chromium.
cd "$(dirname "$0")/.." || exit

# Chromium's network process outlives it by a moment, and writes to its profile. Stet's script deletes
# its own profile just then, and can fail with ENOTEMPTY. So use another, which the next run clears.
if [ -z "$CHROME" ] && command -v chromium >/dev/null; then
  rm -rf tmp/play-profile
  export CHROME="$PWD/scripts/chromium.sh"
fi

exec node "$STET_ROOT/web/browser/screenshots.mjs" --skip-without-chromium "$PROGRAM" tmp/frames.png
