#!/bin/sh
# Runs each command in README.md's console blocks, in order, with the built program, $PROGRAM. What
# they print has to be just what those blocks show.
set -e

project=$(dirname "$0")/..
cp -R "$project/example" .
mkdir tmp
ln -s "$PROGRAM" tmp/exchange

awk '/^```/ { is_console = ($0 == "```console"); next } is_console' "$project/README.md" > shown
test -s shown
sed -n 's/^\$ //p' shown | while read -r command; do
  printf '$ %s\n' "$command"

  # Only a conflict, whose exit code is 1, may stop a command.
  sh -c "$command" < /dev/null 2>&1 || test $? = 1 || echo 'The command failed.'
done > printed
diff shown printed
