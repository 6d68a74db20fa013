#!/bin/sh
# A program can rely on a listing's order, though its comparison may panic. Of such programs, this
# is the quickest to prove. The others take a minute or more, and slow/ has their scripts.
. importers/steps.sh

releases listing_order_may_overflow '1 0'
