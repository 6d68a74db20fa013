#!/bin/sh
# Any claim in a program has it prove each `proved require` that it reaches, and the code under
# that. And a program can't prove a `proof_only` value that leads to its comparison.
! grep -n -e '^ *proved require' -e 'proof_only' ./*.stet index/*.stet | grep -v '^./proved.stet:'
