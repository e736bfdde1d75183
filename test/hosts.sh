#!/bin/sh
# Builds the library for Go, and runs the Go tests against it.
set -e

stet build --lib c crewsim.stet -o go/lib
cd go
go vet ./...
go test -count=1 ./...

# A service that vendors its dependencies has to get every file that cgo needs.
package=$PWD
service=$(mktemp -d)
trap 'rm -rf "$service"' EXIT
cp cmd/forecast/*.go "$service"
cd "$service"
go mod init service
go mod edit -require crewsim@v0.0.0 -replace "crewsim=$package"
go mod vendor
go test -mod=vendor -count=1 .

# The README's example has to print what the README shows.
first_block() { sed -n "/^\`\`\`$1\$/,\$p" "$package/../README.md" | sed '1d; /^```$/,$d'; }
mkdir school
first_block go > school/main.go
go run -mod=vendor ./school > printed.txt
first_block text | diff - printed.txt
