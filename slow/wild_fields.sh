#!/bin/sh
# Deals the six flowers of all 99999 wild fields, and checks their limits and how often each pair
# comes. It takes about seven minutes. Run it after any change to dealing or counting.
set -e
cd "$(dirname "$0")/.."
stet eval --for 30m site/src/rules/wild.stet 'survey(99_999)'
