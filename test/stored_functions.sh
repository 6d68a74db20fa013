#!/bin/sh
# README.md's limit on `never panics` and `terminates` holds without the package too. If a later Stet
# proves this program, try the package without the limit.
. importers/steps.sh

mkdir "$folder/src"
cp importers/package.stet "$folder"
cp importers/without_package.stet "$folder/src/main.stet"
cd "$folder"
is_refused_at '  claim '

# The second array's comparison is all that's in the way.
sed -i 's/is_less: is_higher(.*) }/is_less }/' src/main.stet
stet prove
