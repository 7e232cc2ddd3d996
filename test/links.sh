#!/bin/sh
# Articles behind a link to a folder aren't silently passed over.
set -e

printf 'plan A\ndevice TV\n  Settings\n' > menus.txt
mkdir outside
echo 'Open Account.' > outside/broken.md

# Takes the exit code that's expected, the link's path in the folder, and what it leads to.
check() {
  rm -rf help
  mkdir -p help/v1.0 help/.drafts
  cp outside/broken.md help/.drafts
  echo 'Open Settings.' > help/good.md
  ln -s "$3" "help/$2"
  status=0
  "$PROGRAM" menus.txt help > /dev/null 2>&1 || status=$?
  test "$status" = "$1" || { echo "$2 -> $3: exited with $status"; exit 1; }
}

for name in more v2.0 help.en-US help.old help.md guide.pdf png help.png.old; do
  for target in ../outside "$PWD/outside" ../outside/broken.md .drafts missing "$name"; do
    check 2 "$name" "$target"
  done

  check 2 "v1.0/$name" ../../outside
  check 2 "v1.0/$name" ../.drafts
done

# What a link leads to decides, where it can be seen.
check 2 logo.png .drafts
check 0 guide.pdf good.md

for name in a.png a.jpg a.jpeg a.gif a.svg a.webp v1.0/A.PNG .help.old .drafts/more; do
  check 0 "$name" "$PWD/outside"
  check 0 "$name" missing
done

# Links that are hidden, or that lead to other kinds of file, are passed over as such files are.
check 0 .more ../outside
check 0 logo.png ../menus.txt
check 0 LICENSE good.md
