#!/bin/sh
# A program's claims can rely on those about a wrapped range, with or without holes.
. importers/steps.sh

releases wrapped 0 3
