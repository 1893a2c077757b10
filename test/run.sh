#!/bin/sh
# Runs the built program, $PROGRAM, in an empty folder.
set -e

mkdir saves
echo hem > saves/cape.autosave1
echo hem > saves/cape.autosave2
"$PROGRAM" saves --allowance 4B > out
test ! -e saves/cape.autosave1
test -e saves/cape.autosave2
