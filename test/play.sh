#!/bin/sh
# Starts the built server, opens its first screen in Chromium, and saves a picture in tmp/frames.png.
# It fails on a 500, or if the page is blank, or logs or throws an error.
# It's skipped if Chromium doesn't start. To have it fail instead, as in CI, remove --skip-without-chromium.
cd "$(dirname "$0")/.." || exit

look() {
  node "$STET_ROOT/web/browser/screenshots.mjs" --skip-without-chromium "$PROGRAM" tmp/frames.png
}

# Chromium is sometimes still writing to its profile when that's removed, which ends the run with no
# verdict on the page. Only that is tried again, and one whole run still has to pass.
for _ in 1 2 3 4; do
  printed=$(look 2>&1)
  status=$?
  printf '%s\n' "$printed"
  case $printed in
    *"ENOTEMPTY: directory not empty, rmdir"*/browser-*) ;;
    *) break ;;
  esac
done
exit $status
