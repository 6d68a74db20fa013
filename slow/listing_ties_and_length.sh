#!/bin/sh
# A program can rely on a listing's order, its ties and its length, though its comparison may panic.
. importers/steps.sh

releases listing_ties_and_length '[some((2, 0, 1))] [some((1, 0))] [1, 0, 2]' '[some(2)]'
