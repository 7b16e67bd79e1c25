#!/bin/sh
# A pretend upgrade for the customer $1. It changes nothing.
set -e

# The customers ask one after another, so that they're listed as README.md shows.
case $1 in
  birch) pause=0.1 ;;
  cobalt) pause=0.2 ;;
  dune) pause=0.3 ;;
  *) pause=0 ;;
esac

ask() {
  sleep $pause
  printf '%s ' "$1"
  read -r reply
}

echo "Connecting to $1"
echo "Installed version 2.4"
echo "$1: backup done in $((${#1} * 3))s"
case $1 in
  cobalt) echo "Health check: 2 warnings" ;;
  *) echo "Health check: ok" ;;
esac

ask "Restart the service? [y/n]"
if [ "$reply" != y ]; then
  echo "Left for later"
  exit
fi

echo "Restarted"
if [ "$1" = acme ] || [ "$1" = dune ]; then
  ask "Drop the 3 old tables? [y/n]"
fi
