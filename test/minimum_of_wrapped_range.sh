#!/bin/sh
# A program's claims can rely on those about a wrapped range, with or without holes.
. importers/steps.sh

releases minimum_of_wrapped_range 0 3
