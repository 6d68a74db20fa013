#!/bin/sh
# A false claim never to panic is refused at its own line.
. importers/steps.sh

start false_claim_never_panics
is_refused_at 'claim never panics'
