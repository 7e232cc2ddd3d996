# The menus of Streamly, a made-up streaming service.
app Streamly | also: streamly.example

plan Basic
plan Standard
plan Premium

device TV | also: television, smart TV, Roku
  Search | screen
  My List | screen
  Settings | also: gear
    Playback
      Video quality | was: Picture
        Auto
        High
        Ultra HD | plans: Premium
    Viewing
      Autoplay next episode
      Autoplay previews
    Audio and subtitles
      Language
        English
        Spanish
      Subtitles
    Sign out

device Phone | also: mobile, iPhone, Android
  Search | screen | pinned
  Downloads | plans: Standard, Premium | pinned
    Smart downloads
  Profile | pinned
    Account
      Phone number | screen
      Sign out of all devices
    Settings | also: gear
      Playback
        Autoplay next episode
        Autoplay previews
        Data usage | was: Video quality
          Wi-Fi only
          Save data
      Audio and subtitles
        Language
          English
          Spanish
        Subtitles

device Web | also: browser, website, computer
  Search | screen | pinned
  Account | pinned
    Phone number | screen
    Sign out of all devices
  Settings | also: gear | pinned
    Playback
      Autoplay next episode
      Autoplay previews
      Video quality
        Auto
        High
        Ultra HD | plans: Premium
    Audio and subtitles
      Language
        English
        Spanish
      Subtitles
