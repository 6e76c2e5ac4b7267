#!/bin/sh
# Does what built.sh does for spread and inset shadows. Together they'd take about a minute.
exec sh test/built.sh spread
