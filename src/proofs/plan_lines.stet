// Facts about the lines of a plan.
part of plan

proof fn header_is_skipped(lines: [Line]) {
  require lines.size >= 6
  require every at in 0..lines.size { lines[at].text.starts_with("target") == (at >= 6) }
  claim lines.filter(line => line.text.starts_with("target")) == lines[6..]

  prove lines == lines[..6] + lines[6..]

  filter_join(lines[..6], lines[6..], line => line.text.starts_with("target"))
  filter_none(lines[..6], line => line.text.starts_with("target"))
  filter_all(lines[6..], line => line.text.starts_with("target"))
}
