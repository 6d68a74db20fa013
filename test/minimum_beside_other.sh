#!/bin/sh
# An array that a program claims nothing of doesn't stop it from relying on another's minimum.
. importers/steps.sh

releases minimum_beside_other 1 1
