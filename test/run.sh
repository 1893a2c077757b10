#!/bin/sh
# Runs the built program, $PROGRAM, in an empty folder.
set -e

mkdir saves
touch saves/cape.autosave1 saves/cape.autosave2
test "$("$PROGRAM" saves)" = 'cape.autosave#: 2 saves'
