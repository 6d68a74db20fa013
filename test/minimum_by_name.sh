#!/bin/sh
# A program can rely on the minimum of ids that are compared by their names.
. importers/steps.sh

releases minimum_by_name 1
