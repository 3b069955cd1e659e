// Facts about the lines of a plan.
part of plan

proof fn header_is_skipped(lines: [Line], size: Size) {
  require lines.size >= size
  require every at in 0..lines.size { lines[at].text.starts_with("target") == (at >= size) }
  claim lines.filter(line => line.text.starts_with("target")) == lines[size..]
}

proof fn one_more_line(text: [u8], line: [u8]) {
  require text.is_empty() or text[text.size - 1] == '\n'
  require is_one_line(line)
  claim (text + line + "\n").line_list() == text.line_list() + [line]
  decreases text.size

  if not text.is_empty() {
    end = text.find_or_end('\n')
    one_more_line(text[end + 1..], line)
  }
}

// Whatever is read from a plan that was written is for the processes that it was written for.
pub proof fn no_process_is_forged(lines: [List<u8>], written: [Target], read_back: [Target]) {
  require lists(lines, written), lists(lines, read_back)
  claim read_back.size == written.size
  claim every at, target in read_back { target.pid == written[at].pid }
}
