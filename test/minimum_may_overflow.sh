#!/bin/sh
# A program's claims can rely on the order of its items, though its comparison could overflow.
. importers/steps.sh

releases minimum_may_overflow 1
