#!/bin/sh
# Runs slow/release.sh, unless that has passed on just these sources with this version of Stet. It
# takes minutes without a cache, so commit slow/released.sum when this rewrites it.
set -eu

sum=$({
  stet --version
  find . -path ./tmp -prune -o -name '*.stet' -print | LC_ALL=C sort | xargs cat
  cat README.md slow/release.sh
} | sha256sum)

if [ "$sum" = "$(cat slow/released.sum)" ]; then exit 0; fi
slow/release.sh
echo "$sum" > slow/released.sum
