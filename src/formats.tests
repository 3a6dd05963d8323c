expect is_subtitle_name(each("en.srt", "A.Film.EN.SRT", "ja.ass", ".vtt", "en.sub"))
expect not is_subtitle_name(each("", "srt", "undo.subs", "en.srt.bak", "notes.txt", "en."))

test "subtitles are recognized in each format, even in UTF-16" {
  text = each(
    "1\r\n00:00:01,000 --> 00:00:02,000\r\nHello\r\n",
    "WEBVTT\n",
    "[Script Info]\nTitle: A film\n",
    `<?xml version="1.0"?><tt xmlns="http://www.w3.org/ns/ttml"/>`,
    `<tt xmlns="http://www.w3.org/2006/10/ttaf1"/>`,
  )

  var wide: List<u8> = [0xff, 0xfe]
  for byte in text.bytes { wide.put_le16(byte) }
  expect has_subtitles(copy text.bytes) and has_subtitles(wide)
}

expect not has_subtitles(copy each("", "An old backup\n", "<!-- a --> <p>", "\u{0}\u{1}").bytes)
