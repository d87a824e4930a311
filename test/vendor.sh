#!/bin/sh
# Sets up README.md's example in a module of its own, as README.md says to, and runs it before and
# after `go mod vendor`. It works on a copy, since test/hosts.sh builds the library at the same time.
set -e

# Prints README.md's block in this language.
fenced() {
  sed -n '/^```'"$1"'$/,/^```$/p' README.md | sed '/^```/d'
}

copy=$(mktemp -d)
trap 'rm -rf "$copy"' EXIT
mkdir "$copy/go" "$copy/caller"
cp hosts/go/*.* "$copy/go"
stet build --lib c song_rights.stet -o "$copy/go/lib"
fenced go > "$copy/caller/main.go"
expected=$(fenced text)
[ -n "$expected" ]
cd "$copy/caller"

run_example() {
  printed=$(go run "$@" .)
  echo "$printed"
  [ "$printed" = "$expected" ]
}

go mod init caller
go mod edit -require songrights@v0.0.0 -replace songrights="$copy/go"
run_example

# The caller gets every file that stet wrote, and needs nothing that's left behind.
go mod vendor
diff -r "$copy/go/lib" vendor/songrights/lib
rm -r "$copy/go"
run_example -mod=vendor
