#!/bin/sh
# Builds the library for Go, and runs the Go tests against it.
set -e

stet build --lib c crewsim.stet -o go/lib
cd go
go vet ./...
go test -count=1 ./...
