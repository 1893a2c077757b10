#!/bin/sh
# Tries the built program, $PROGRAM, on what only a real system has. It runs in an empty folder.
set -eu

# Runs a command, saves what it prints in the files out and err, and checks its exit code.
expect_exit() {
  expected_code=$1
  shift
  code=0
  "$@" > out 2> err || code=$?
  if [ "$code" != "$expected_code" ]; then
    echo "$*: expected exit code $expected_code, but got $code: $(cat out err)"
    exit 1
  fi
}

expect_text() {
  grep -qF -- "$2" "$1" || { echo "expected '$2' in $1, but got: $(cat "$1")"; exit 1; }
}

# Checks which of a folder's saves are left, by their numbers.
expect_left() {
  left=$(LC_ALL=C ls -b "$1" | sed -n 's/.*autosave//p' | tr '\n' ' ')
  [ "$left" = "$2 " ] || { echo "expected '$2' in $1, but got '$left'"; exit 1; }
}

# Links, pipes and folders aren't saves, and hard links are deleted like any others.
mkdir odd odd/cape.autosave4
echo hem > outside
echo hem > odd/cape.autosave1
ln odd/cape.autosave1 odd/cape.autosave2
ln odd/cape.autosave1 odd/cape.autosave3
ln -s ../outside odd/cape.autosave5
mkfifo odd/cape.autosave6
echo hem > odd/cape.autosave7
expect_exit 0 "$PROGRAM" odd --allowance 4B
expect_left odd '4 5 6 7'
expect_text outside hem

# A save that's still open for writing doesn't take the place of the newest finished one.
mkdir busy
echo hem > busy/cape.autosave1
echo hem > busy/cape.autosave2
exec 3> busy/cape.autosave3
echo hem >&3
expect_exit 0 "$PROGRAM" busy --allowance 4B 3>&-
expect_text out 'still being written'
expect_left busy '2 3'
exec 3>&-

# Nor does one that's open cost the save that it shows to be abandoned.
mkdir undone
seq 100 > undone/cape.autosave1
seq 106 > undone/cape.autosave2
seq 100 > undone/cape.autosave3
(seq 100; seq 200 210) > undone/cape.autosave4
exec 3>> undone/cape.autosave3
expect_exit 1 "$PROGRAM" undone --allowance 0B 3>&-
expect_left undone '2 3 4'
exec 3>&-
expect_exit 1 "$PROGRAM" undone --allowance 0B
expect_left undone '2 4'

# A run gives way to one that holds the folder's lock.
expect_exit 2 flock busy "$PROGRAM" busy --allowance 4B
expect_text err 'another run'
expect_left busy '2 3'
expect_exit 0 "$PROGRAM" busy --allowance 4B
expect_left busy '3'

# Names needn't be UTF-8, and can't steer the terminal.
mkdir names
piece=$(printf 'cap\351\033[2J')
echo hem > "names/$piece.autosave1"
echo hem > "names/$piece.autosave2"
expect_exit 0 "$PROGRAM" names --allowance 4B
expect_left names '2'
if grep -q "$(printf '\033')" out names/thinsaves-labels.txt; then
  echo 'an escape character got into the report'
  exit 1
fi
