---
devices: TV
plans: Standard, Premium
---
# Get the best picture

Go to **Settings > Playback > Video quality** and choose **Ultra HD**.

## If it keeps buffering

Go to **Settings > Playback** and set **Picture** to **Auto**.
