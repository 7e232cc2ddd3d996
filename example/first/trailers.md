# Stop trailers

1. Open **Settings**.
2. Choose **Playback**.
3. Turn off **Autoplay previews**.
