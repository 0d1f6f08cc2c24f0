#!/bin/sh
set -e
# Checks that a client can't stall a service by where it puts the parts of a large request.

stet build tests/layouts.stet -o dist/layouts
dist/layouts
