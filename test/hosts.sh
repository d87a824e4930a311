#!/bin/sh
# Builds the library for Go, and runs the Go tests with the checks for races and for cgo's rules.
set -e

stet build --lib c song_rights.stet -o hosts/go/lib
cd hosts/go
go vet ./...
GOEXPERIMENT=cgocheck2 go test -count=1 -race ./...

# This run includes the large registers in scale_test.go.
go test -count=1 ./...
