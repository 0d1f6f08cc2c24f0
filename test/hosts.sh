#!/bin/sh
set -e
# Races the demo's service against another process, over real shared memory.

stet build --lib c hosts/service.stet -o dist/c
cc -O2 -Wall -iquote dist/c hosts/race.c dist/c/service_rt.c dist/c/libservice.a -pthread -o dist/race
dist/race
