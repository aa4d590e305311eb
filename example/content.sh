#!/bin/sh
# Fails if the upload has the word $1. An error of grep's stays an error, and so is unknown.
grep -qw -- "$1"
case $? in
  0) echo "mentions $1"; exit 3 ;;
  1) exit 0 ;;
  *) exit 1 ;;
esac
