#!/bin/sh
# Builds the library, and runs the Go package's tests against it.
set -e

stet build reducer.stet --lib c -o go/lib

export GOCACHE="$PWD/tmp/go-cache" GOPATH="$PWD/tmp/go-path" GOFLAGS=-buildvcs=false GOTOOLCHAIN=local
cd go
go vet ./...
# This experiment checks every pointer that's passed to C.
GOEXPERIMENT=cgocheck2 go test -count=1 ./...
