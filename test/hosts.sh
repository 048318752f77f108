#!/bin/sh
# Builds the library for Go, and runs Go's tests and README.md's example. It runs in the package's folder.
set -e

stet build promotions.stet --lib c -o go/promotions/lib
cd go
go vet ./...
go test -race ./...

# README.md's first Go block has to print its first text block.
block() { awk -v start="\`\`\`$1" 'on && /^```/ { exit } on { print } $0 == start { on = 1 }' ../README.md; }
example=$(mktemp -d)
trap 'rm -r "$example"' EXIT
block go > "$example/main.go"
go run "$example/main.go" > "$example/printed"
block text | diff - "$example/printed"
