#!/bin/sh
# The step that README.md gives for a comparison of Texts is enough.
. importers/steps.sh

releases minimum_by_text 1
