#!/bin/sh
# Has 2,000 callers call at once, and compares each answer with the one that it gets alone.
# Run it from the project's top.
set -e

stet build --lib c crewsim.stet -o go/lib
cd go
go test -count=1 -run TestManyCallersNeedFewThreads . -callers 2000
