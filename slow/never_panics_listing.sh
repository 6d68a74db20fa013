#!/bin/sh
# A function that starts a listing and takes a position can claim that it never panics.
. importers/steps.sh

releases never_panics_listing 1 2
