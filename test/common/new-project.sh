# Each script reads this in from the package's folder. It leaves the script in a new project that has
# added the package, and deletes that project when the script ends. $package is the package's folder.
set -eu

package=$PWD
project=$(mktemp -d)
trap 'rm -rf "$project"' EXIT
cd "$project"

stet new . tool empty >/dev/null
stet add "$package" local/weave >/dev/null
