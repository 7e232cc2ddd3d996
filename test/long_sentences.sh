#!/bin/sh
# One long sentence doesn't take a time that grows out of hand.
set -e

printf 'plan Basic\ndevice TV\n  Settings\n    Playback\ndevice Phone\n' > menus.txt

# Takes the start of an article, a piece that it repeats 4,000 times, and its end.
check() {
  awk -v start="$1" -v piece="$2" -v end="$3" \
    'BEGIN { printf "%s", start; for (n = 0; n < 4000; n++) printf "%s", piece; print end }' > a.md
  status=0
  timeout 20 "$PROGRAM" menus.txt a.md > /dev/null || status=$?
  test "$status" -le 1 || { echo "$1$2...$3: exited with $status"; exit 1; }
}

for piece in 'TV, phone, ' 'TV or ' 'not on TV and ' 'Basic + TV ' 'TV and other devices, ' \
    'TV (2019) or a big phone player, ' 'TV, phone, not TV, and ' 'new '; do
  check 'On ' "$piece" 'open Settings.'
  check '## All devices, including ' "$piece" '\nOpen Settings.'
  check 'Open Settings (' "$piece" ').'
  check 'To do this on ' "$piece" 'open Settings.'
done

for piece in 'and choose Playback ' 'or Playback ' 'on TV ' '(TV) ' 'and Playback on your phone '; do
  check 'Open Settings ' "$piece" '.'
  check 'On TV, open Settings ' "$piece" 'on your phone.'
done

for piece in 'at the top, then Playback ' 'at the top ' '(left) ' 'under Playback, then Settings ' \
    'in Playback and make sure Settings ' 'at the top and by tapping Playback '; do
  check 'Open Settings ' "$piece" '.'
  check 'Set Settings ' "$piece" 'to Playback.'
done

check '```\n' '{"a":"on","b":[1,2]} and ' '\n```'
check '' 'in Canada, ' '.'
check 'Stop it ' 'by opening **Settings** to stop it ' '.'
check '' '```a\n<!-- a\n' ''

# Nor does a long table, a long cell, or a long run of plain lines or choices.
check '| Step | TV | Phone |\n|-|-|-|\n' '| 1 | Open Settings | Pick Playback or Settings |\n' ''
check '| Device | Steps |\n|-|-|\n' '| TV | 1. Open Settings<br>2. Pick Playback |\n' ''
check '| TV ' '| Phone ' '|\n|-|\n| Open Settings | Open Settings |'
check '| TV | 1. Open Settings ' '2. Pick Playback ' '|'
check '| TV | ' '1. Open Settings<br>' '|'
check '' 'Pick Settings or Playback\n' ''
check 'Open Settings\n' 'Then wait\n' ''
