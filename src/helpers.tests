// Writes an AGS file from shorthand, in which "DATA|BH1|" stands for `"DATA","BH1",""`.
pub fn ags(shorthand: Str) -> Text {
  shorthand.lines()
    .map(line => if line.is_empty() { "\r\n" } else { "\"{line.replace("|", `","`)}\"\r\n" })
    .join("")
}
