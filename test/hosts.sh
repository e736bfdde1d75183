#!/bin/sh
# Builds the library for Go, and runs the Go tests against it.
set -e

stet build --lib c crewsim.stet -o go/lib
cd go
go vet ./...
go test -count=1 ./...

# A service that vendors its dependencies has to get every file that cgo needs.
package=$PWD
service=$(mktemp -d)
trap 'rm -rf "$service"' EXIT
cp cmd/forecast/*.go "$service"
cd "$service"
go mod init service
go mod edit -require crewsim@v0.0.0 -replace "crewsim=$package"
go mod vendor
go test -mod=vendor -count=1 .
