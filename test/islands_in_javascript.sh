#!/bin/sh
# Tests run as native code, but a player's islands are made by the page's JavaScript. This checks
# that those are the recorded ones too.
exec stet test --js site/src/island/pinned.tests
