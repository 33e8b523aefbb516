# Sourced by the scripts that try the package as its users do, from a project of their own.

package=$PWD
scratch=$(mktemp -d)
trap 'rm -rf "$scratch"' EXIT

# Moves to a new project that has added the package. The arguments are those of `stet new`.
enter_project() {
  cd "$scratch"
  stet new importer "$@" >/dev/null
  cd importer
  stet add "$package" handheld/eventqueue >/dev/null
}
