# Sourced by the scripts that try the package as its users do, from a project of their own.

package=$PWD
scratch=$(mktemp -d)
trap 'rm -rf "$scratch"' EXIT

# Moves to a new project that has added the package. The arguments are those of `stet new`.
enter_project() {
  stet new "$scratch/importer" "$@" >/dev/null
  cd "$scratch/importer"
  stet add "$package" handheld/eventqueue >/dev/null
}
