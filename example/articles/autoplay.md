# Turn off autoplay

You can turn off autoplay at any time.

## On your TV or the web

1. Open Settings.
2. Choose Playback.
3. Turn off Autoplay next episode.

## On your phone

1. Tap **Profile**, then **Settings**.
2. Under **Playback**, turn off **Autoplay next episode**.
