#!/bin/sh
# A program can rely on a minimum being the one that a full scan finds.
. importers/steps.sh

releases minimum_leftmost 1
