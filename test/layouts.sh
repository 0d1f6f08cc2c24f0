#!/bin/sh
set -e
# Checks that a client can't stall a service by where it puts the parts of a large request.

stet build bench/layouts.stet -o dist/layouts
dist/layouts
