#!/bin/sh
# Compares spread and inset shadows with the plain version, in optimized builds.
exec sh tests/run_built.sh spread
