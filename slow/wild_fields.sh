#!/bin/sh
# Deals the six flowers of all 99999 wild fields, and checks their limits and how often each pair
# comes. It takes about two minutes on four cores. Run it after any change to dealing or counting.
set -e
cd "$(dirname "$0")/.."

# One run of them all is over eval's limit of steps, so this makes 41 runs of 2439. A pair that's
# under its share in each is under it in all.
stet eval --for 30m site/src/rules/wild.stet 'survey(1 + 2439 * each(0..41), 2439)'
