#!/bin/sh
# The way round README.md's limit on `never panics` and `terminates` works.
. importers/steps.sh

releases own_item_type '1 1' 2
