#!/bin/sh
# A function can claim that it never panics, and that it ends, however it builds, asks or lists.
. importers/steps.sh

start never_panics_every_call
stet prove --thorough
