#!/bin/sh
# Compares frost with the plain version at every saturation, in optimized builds.
exec sh tests/run_built.sh saturation
