#!/bin/sh
# A pretend upgrade for the customer $1. It changes nothing.
set -e

ask() {
  printf '%s ' "$1"
  read -r reply
}

echo "Connecting to $1"
echo "Installed version 2.4"
echo "$1: backup done in $((${#1} * 3))s"
case $1 in
  cobalt) echo "Health check: 2 warnings" ;;
  *) echo "Health check: ok" ;;
esac

ask "Restart the service? [y/n]"
if [ "$reply" != y ]; then
  echo "Left for later"
  exit
fi

echo "Restarted"
if [ "$1" = acme ] || [ "$1" = dune ]; then
  ask "Drop the 3 old tables? [y/n]"
fi
