#!/bin/sh
# Checks the bans on the package just as a user adds it, proofs and all. Run it from the project's top.
exec sh test/ban.sh "$PWD"
