#!/bin/sh
# Runs pagesets.js and applies pagesets.css on pages that the package built, in a stand-in browser.
set -eu

# This is the system's own node, and not one that a toolchain has put on the PATH.
if ! node=$(PATH=$(getconf PATH) command -v node); then
  echo "node isn't installed" > "$SKIP_FILE"
  exit 0
fi

files=$(stet run tests/browser/site.stet)
printf '%s' "$files" | "$node" tests/browser/visit.js
