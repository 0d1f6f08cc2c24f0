#!/bin/sh
set -e
# Does all that README.md's code blocks show, in new projects, and checks what they print.

. test/projects.sh

# A block that begins with a file's name, or holds commands, is one of the steps for a host's
# memory. Any other is a whole program.
touch steps.sh
awk '
  /^```./ { is_commands = $0 == "```sh"; is_first = 1; next }
  /^```/ { if (is_file) print "END" > target; target = is_file = ""; next }
  is_first {
    is_first = 0
    is_file = /^\/\/ [a-z]+\.[a-z]+$/
    target = is_commands || is_file ? "steps.sh" : "example" ++examples ".stet"
    if (is_file) print "cat > " $2 " <<\047END\047" > target
  }
  target { print > target }
' "$package/README.md"

(enter_new_project examples tool)
for example in example*.stet; do
  cp "$example" examples/src/main.stet
  sed -n 's|.*// Prints ||p' "$example" | grep -o '"[^"]*"' | tr -d '"' > expected
  (cd examples && stet run src/main.stet) > printed
  diff expected printed
done

# The host's memory is 7, 8, 9, 10, and it prints each byte that it's asked for.
sed "s|PATH/TO/readonce|'$package'|" steps.sh | sh -e > printed
printf '%s\n' 'fetched byte 1' 'fetched byte 2' 'kind 0x0809' > expected
grep '^fetched \|^kind ' printed | diff expected -
if grep trusted service/package.stet; then exit 1; fi
