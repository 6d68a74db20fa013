#!/bin/sh
# A program's claim can rely on a listing's.
. importers/steps.sh

start listed
stet prove --thorough
