#!/bin/sh
# Starts the built server, opens its first screen in Chromium, and saves a picture in tmp/frames.png.
# It fails on a 500, or if the page is blank, or logs or throws an error.
# It's skipped if Chromium doesn't start. To have it fail instead, as in CI, remove --skip-without-chromium.

# screenshots.mjs kills Chromium and at once removes its profile. Chromium's network process outlives
# it and saves a file there, which can fail the removal with ENOTEMPTY. So do without that process.
REAL_CHROME=${CHROME:-${CHROME_PATH:-$(command -v chromium || command -v chromium-browser || command -v google-chrome)}}
if [ -n "$REAL_CHROME" ]; then
  cat > chrome <<'END'
#!/bin/sh
exec "$REAL_CHROME" --enable-features=NetworkServiceInProcess2 "$@"
END
  chmod +x chrome || exit
  export REAL_CHROME CHROME="$PWD/chrome" CHROME_PATH="$PWD/chrome"
fi

cd "$(dirname "$0")/.." || exit
exec node "$STET_ROOT/web/browser/screenshots.mjs" --skip-without-chromium "$PROGRAM" tmp/frames.png
