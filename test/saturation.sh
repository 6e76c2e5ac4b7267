#!/bin/sh
# Does what built.sh does for frost at every saturation.
exec sh test/built.sh saturation
