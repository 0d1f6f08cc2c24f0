#!/bin/sh
set -e
# Does all that README.md's code blocks show, in new projects, and checks what they print.

. test/projects.sh

# A block that begins with a file's name, or holds commands, is a step, and `stet new` starts another
# series of steps. Any other block is a whole program.
awk '
  /^```./ { is_commands = $0 == "```sh"; is_first = 1; next }
  /^```/ { if (is_file) print "END" > target; target = is_file = ""; next }
  is_first {
    is_first = 0
    is_file = /^\/\/ [a-z\/]+\.[a-z]+$/
    if (/^stet new /) steps = $3 ".sh"
    target = is_commands || is_file ? steps : "example" ++examples ".stet"
    if (is_file) print "cat > " $2 " <<\047END\047" > target
  }
  target { print > target }
' "$package/README.md"

take_steps() { sed "s|PATH/TO/readonce|'$package'|" "$1" | sh -e > printed; }

# The first example runs last in its steps, after Stet's own commands have printed.
take_steps hello.sh
printf '%s\n' 'log' '7 bytes' > expected
tail -n 2 printed | diff expected -

(enter_new_project examples tool)
for example in example*.stet; do
  cp "$example" examples/src/main.stet
  sed -n 's|.*// Prints ||p' "$example" | grep -o '"[^"]*"' | tr -d '"' > expected
  (cd examples && stet run src/main.stet) > printed
  diff expected printed
done

# The host's memory is 7, 8, 9, 10, and it prints each byte that it's asked for.
take_steps service.sh
printf '%s\n' 'fetched byte 1' 'fetched byte 2' 'kind 0x0809' > expected
grep '^fetched \|^kind ' printed | diff expected -
if grep trusted service/package.stet; then exit 1; fi
