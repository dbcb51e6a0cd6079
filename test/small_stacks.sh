#!/bin/sh
# Tests run as native code, whose stack is far larger. This runs those on depth in the other builds.
set -eu

stet test tests/depth.tests --js
stet test tests/depth.tests --wasm
