#!/bin/sh
# A program's claims can rely on the minimum of an array with holes.
. importers/steps.sh

releases minimum_with_holes 7
