# Turn on subtitles

1. Open the Streamly app.
2. On your phone, tap **Profile**.
3. Select the gear icon, then Audio & subtitles.
4. Turn on Subtitles.
5. Choose Language, then English or Spanish.
6. Pick a show and enjoy it.
