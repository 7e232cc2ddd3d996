#!/bin/sh
# Articles behind a link to a folder aren't silently passed over.
set -e

printf 'plan A\ndevice TV\n  Settings\n' > menus.txt
mkdir outside
echo 'Open Account.' > outside/broken.md

# Takes the exit code that's expected, the link's path in the folder, and what it leads to.
check() {
  rm -rf help
  mkdir -p help/v1.0 help/.drafts
  cp outside/broken.md help/.drafts
  echo 'Open Settings.' > help/good.md
  ln -s "$3" "help/$2"
  status=0
  "$PROGRAM" menus.txt help > /dev/null 2>&1 || status=$?
  test "$status" = "$1" || { echo "$2 -> $3: exited with $status"; exit 1; }
}

for name in more v2.0 help.en-US; do
  check 2 "$name" ../outside
  check 2 "$name" .drafts
  check 2 "v1.0/$name" ../../outside
  check 2 "v1.0/$name" ../.drafts
done

check 2 help.old .drafts
check 2 help.old ../outside
check 2 more missing

# Links that are hidden, or that lead to other kinds of file, are passed over as such files are.
check 0 .more ../outside
check 0 logo.png ../menus.txt
check 0 LICENSE good.md
