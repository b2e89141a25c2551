#!/bin/sh
# Builds the library for Go, and runs the Go tests and README.md's example against it.
set -e

stet build lifeguard.stet --lib c -o go/lib
cd go
go vet ./...
go test -count=1 ./...

# README.md's example prints what it says, in a module of its own.
cd ..
readme=$PWD/README.md
block() { sed -n "/^\`\`\`$1\$/,/^\`\`\`\$/p" "$readme" | sed '1d;$d'; }
mkdir -p tmp/readme-test
cd tmp/readme-test
rm -f go.mod
go mod init example
go mod edit -require lifeguard@v0.0.0 -replace lifeguard=../../go
block go > main.go
go run . > printed.txt
block text | diff - printed.txt
