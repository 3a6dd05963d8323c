# Notes

## Open questions about the spec
- **Which subtitle formats?** The spec names none. Cue times are recognized in SubRip (.srt) and WebVTT (.vtt) files, in UTF-8 or any other encoding that extends ASCII. Any other file (TTML, ASS, UTF-16) still comes back exactly, but is stored as words alone and shares no timings.

## Rules that must always hold
1. **I get back what I put in.** Every cue returns with its exact text, order and millisecond times, even when cues overlap. The whole file is the same, byte for byte.
2. **One language never needs another.** A track decodes from its own data and the master's timings alone.
3. **Sharing never costs me space.** A track is stored independently whenever leaning on the master would be larger.
4. **A retimed track still shares.** Constant offsets, frame rate ratios and inserted scenes are found, and the time that takes grows in step with the number of cues.
5. **Damage is reported, and never handed to me as subtitles.** No archive can crash the program, or make it write outside the folder that I named.
6. **My files aren't destroyed.** No command replaces a subtitle file, and an archive is written whole or not at all.
