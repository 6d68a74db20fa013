#!/bin/sh
# A program's claims can rely on those of each kind of call of an array with holes, though its
# comparison panics on a missing item.
. importers/steps.sh

start every_call_with_holes
stet prove --thorough
