#!/bin/sh
# Go's cache doesn't look in hosts/go/lib by itself. This checks that every Go package notices a new
# build of the library. It works on a copy, since it has to change the library.
set -e

copy=$(mktemp -d)
trap 'rm -rf "$copy"' EXIT
cp -R package.stet song_rights.stet src hosts "$copy"
cd "$copy"

build_and_link() {
  stet build --lib c song_rights.stet -o hosts/go/lib
  (cd hosts/go && go test -count=1 -run TestMedleys ./...)
}

build_and_link
printf '\nexport fn added_later() -> Int { 1 }\n' >> song_rights.stet
build_and_link
