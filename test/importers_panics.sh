#!/bin/sh
# A program can be released with the line that README.md gives in place of `must not panic`.
. importers/steps.sh

releases no_hidden_panics 1
