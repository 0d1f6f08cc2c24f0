#!/bin/sh
set -e
# Races the demo's service against another process, over real shared memory. The example is copied
# to a new project, as a user would, since the package itself may do what an importer can't.

. test/projects.sh
enter_new_project race package

mkdir demo hosts
for file in demo/uploads.stet hosts/service.stet hosts/race.c; do
  sed 's|^import readonce|import local/readonce|' "$package/$file" > "$file"
done

stet build --lib c hosts/service.stet -o dist/c
cc -O2 -Wall -iquote dist/c hosts/race.c dist/c/service_rt.c dist/c/libservice.a -pthread -o dist/race
dist/race
