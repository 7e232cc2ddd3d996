plan Basic
plan Premium

device TV
  Settings
    Playback
      Video quality
    Viewing
      Autoplay previews

device Web
  Settings
    Playback
      Autoplay previews
