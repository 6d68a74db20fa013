#!/bin/sh
# Whatever its items and its comparison, a program doesn't wait for proofs that it doesn't rely on.
# It does have to prove the types' claims. If those needed the package's proofs, this would time out.
. importers/steps.sh

start unrelated_claim_any_items
stet prove --time-limit 240
