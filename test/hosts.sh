#!/bin/sh
# Builds the library for Go, and runs Go's tests. It runs in the package's folder.
set -e

stet build promotions.stet --lib c -o go/promotions/lib
cd go
go vet ./...
go test -race ./...
