// Reading README.md's own examples, so that a script can follow them.

const readme: Str = embed "../../README.md"

// The lines of a section's code blocks in one language, such as "sh".
pub fn code_lines(heading: Str, language: Str) -> List<Text> {
  (_, after) = readme.cut_text("# {heading}\n")
  (section, _) = (after else panic("README.md has no section on {heading}")).cut_text("\n#")
  var lines = List<Text>(), is_wanted = false
  for line in section.lines() {
    if line.strip_prefix("```") is some(named) {
      is_wanted = named == language
    } else if is_wanted {
      lines.push(line)
    }
  }

  if lines.is_empty() { panic("README.md has no {language} under {heading}") }
  lines
}
