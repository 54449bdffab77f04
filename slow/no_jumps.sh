#!/bin/sh
# Checks the proofs' condition on every island. The pinned checksums keep the coasts from changing,
# so this is needed again only if the way that a place or a distance is found changes.
set -e
stet build slow/no_jumps.stet
tmp/no_jumps
