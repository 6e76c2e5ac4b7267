#!/bin/sh
# Compares every call with the plain version at every softness, in optimized builds.
exec sh tests/run_built.sh effects
