# The scripts that try the package as a user would begin by including this, from the package's top.
# It moves to an empty folder, which is removed when the script ends.

package=$PWD
work=$(mktemp -d)
trap 'rm -rf "$work"' EXIT
cd "$work"

# Makes a project with this name and of this kind, adds the package to it, and moves into it.
enter_new_project() {
  stet new "$1" "$2" empty > /dev/null
  cd "$1"
  stet add "$package" local/readonce > /dev/null
}
