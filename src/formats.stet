// Tells subtitle files from others, including formats whose times this program doesn't read.

import ./subtitles

const extensions: List<Text> = [
  "ass", "dfxp", "idx", "itt", "sami", "sbv", "scc", "smi", "srt", "ssa", "stl", "sub", "sup",
  "ttml", "vtt", "webvtt",
]

// These are found in WebVTT, in ASS and SSA, and in TTML's namespace and its earlier one.
const marks: List<Text> = ["WEBVTT", "[Script Info]", "w3.org/ns/ttml", "/ttaf1"]

pub fn is_subtitle_name(name: Str) -> Bool {
  (_, some(extension)) = name.cut_last('.') else return false
  extensions.has(extension.lower_ascii())
}

pub fn has_subtitles(take contents: List<u8>) -> Bool {
  // Without its zeros, the ASCII in a UTF-16 file reads as usual.
  contents.retain(byte => byte != 0)
  marks.any(mark => contents.contains(mark)) or not subtitles.separate(contents).cues.is_empty()
}
