#!/bin/sh
# Starts the built server, opens its first screen in Chromium, and saves a picture in tmp/frames.png.
# It fails on a 500, or if the page is blank, or logs or throws an error.
# It's skipped if Chromium doesn't start. To have it fail instead, as in CI, remove --skip-without-chromium.
cd "$(dirname "$0")/.." || exit

# On a busy machine, that script can fail to remove Chromium's profile, which is still being written.
# That says nothing about the page, so only that failure is tried again. A whole run has to pass.
for _ in 1 2 3 4; do
  said=$(node "$STET_ROOT/web/browser/screenshots.mjs" --skip-without-chromium "$PROGRAM" tmp/frames.png 2>&1)
  status=$?
  printf '%s\n' "$said"
  case $said in
    *"ENOTEMPTY: directory not empty, rmdir "*/browser-*) ;;
    *) break ;;
  esac
done
exit $status
