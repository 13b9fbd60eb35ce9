// Reads one line of Prometheus's text format, version 0.0.4.

import scan { Scanner }
import ./number { Number }

pub type Kind = counter | gauge | histogram | summary | untyped

// The value keeps its escapes. Each character has only one spelling, so equal values are equal
// text.
pub data Label { name: Str, value: Str }

// The labels are sorted by name. The timestamp is in milliseconds.
pub data Sample { name: Str, labels: List<Label>, value: Number, timestamp: Int? }

pub type Line = comment | help(Str) | type_of(Str, Kind) | sample(Sample)

// Why a page can't be read.
pub table Mistake  | message: Str {
  not_utf8         | "the text isn't UTF-8"
  bad_metric_name  | "expected a metric name"
  bad_label_name   | "expected a label name"
  bad_label_value  | "expected = and a quoted value after the label name"
  bad_escape       | `a label value may only escape \\, \" and \n`
  unclosed_labels  | "expected a comma or a closing brace after the label"
  repeated_label   | "the same label appears twice"
  bad_value        | "expected a number within the range of a 64-bit float"
  bad_timestamp    | "expected a timestamp in whole milliseconds, or the end of the line"
  bad_type         | "expected counter, gauge, histogram, summary or untyped"
  conflicting_type | "the type contradicts an earlier line"
  cut_short        | "the page doesn't end with a newline, so it may be cut short"
}

const blanks = ascii_set(" \t")
const label_name_bytes = ascii_set_where(c => c is 'a'..='z' | 'A'..='Z' | '0'..='9' | '_')
const metric_name_bytes = ascii_set_where(c => c is 'a'..='z' | 'A'..='Z' | '0'..='9' | '_' | ':')
const quote_or_backslash = ascii_set("\"\\")

pub fn is_label_name(text: Str) -> Bool { is_name(text, label_name_bytes) }
pub fn is_metric_name(text: Str) -> Bool { is_name(text, metric_name_bytes) }

fn is_name(text: Str, allowed: AsciiSet) -> Bool {
  text.get(0) is some(first) and not first.is_digit() and text.bytes.skip(0, allowed) == text.size
}

// A blank line counts as a comment.
pub fn parse_line(text: Str) -> Line fails Mistake {
  claim if succeeds { (result is :sample(_)) == is_sample(text) }

  // A label's value is never trimmed or tidied, which could make two tenants into one.
  claim if succeeds and result is :sample(sample) { are_verbatim(sample.labels, text) }

  var scanner = scan.new(text)
  scanner.skip_while(blanks)
  if scanner.is_at_end() { return :comment }
  if scanner.eat("#") { parse_comment(edit scanner) } else { :sample(parse_sample(edit scanner)) }
}

fn parse_comment(edit scanner: Scanner) -> Line fails Mistake {
  keyword = next_word(edit scanner)
  if keyword != "HELP" and keyword != "TYPE" { return :comment }

  name = next_word(edit scanner)
  if not is_metric_name(name) { fail :bad_metric_name }
  if keyword == "HELP" { return :help(name) }

  :type_of(name, Kind.from_name(scanner.rest.trim_chars(blanks)) else fail :bad_type)
}

fn parse_sample(edit scanner: Scanner) -> Sample fails Mistake {
  proved require is_within(scanner, scanner.text)
  claim if succeeds { are_verbatim(result.labels, old scanner.text) }

  name = scanner.eat_while(metric_name_bytes)
  is_ended = scanner.peek_byte() is none | some(' ' | '\t' | '{')
  if not is_ended or not is_metric_name(name) { fail :bad_metric_name }

  labels = if eat_mark(edit scanner, "\{") { parse_labels(edit scanner) } else { List<Label>() }
  value = number.parse(next_word(edit scanner)) else fail :bad_value

  rest = scanner.rest.trim_chars(blanks)
  if rest.is_empty() { return Sample { name, labels, value, timestamp: none } }
  Sample { name, labels, value, timestamp: rest.to_int() else fail :bad_timestamp }
}

// Reads up to and including the closing brace, which a comma may come before.
fn parse_labels(edit scanner: Scanner) -> List<Label> fails Mistake {
  proved require is_within(scanner, scanner.text)
  claim if succeeds { are_verbatim(result, old scanner.text) }

  var labels = List<Label>()
  while not eat_mark(edit scanner, "}") {
    invariant is_within(scanner, old scanner.text) and are_verbatim(labels, old scanner.text)

    name = scanner.eat_while(label_name_bytes)
    if not is_label_name(name) { fail :bad_label_name }
    if not eat_mark(edit scanner, "=") { fail :bad_label_value }
    labels.push(Label { name, value: parse_quoted(edit scanner) })

    if eat_mark(edit scanner, "}") { break }
    if not scanner.eat(",") { fail :unclosed_labels }
  }

  labels.sort_by(label => label.name)
  for i in 1..labels.size {
    if labels[i - 1].name == labels[i].name { fail :repeated_label }
  }

  labels
}

fn parse_quoted(edit scanner: Scanner) -> Str fails Mistake {
  proved require is_within(scanner, scanner.text)
  claim is_within(scanner, old scanner.text)

  // The value is all that lies between the quotes that it consumes.
  spec opening = old scanner.offset() + (old scanner.rest).bytes.skip(0, blanks)
  claim if succeeds {
    is_quoted(result, scanner.text, opening) and scanner.offset() == opening + result.size + 2
  }

  if not eat_mark(edit scanner, "\"") { fail :bad_label_value }

  start = scanner.offset()
  prove start == opening + 1
  _ = scanner.eat_until_one_of(quote_or_backslash)
  while scanner.eat("\\") {
    invariant is_within(scanner, old scanner.text) and start <= scanner.offset()

    // Readers disagree on what any other escape means, so we couldn't tell which series are equal.
    if scanner.next() is not some('\\' | '"' | 'n') { fail :bad_escape }
    _ = scanner.eat_until_one_of(quote_or_backslash)
  }

  value = scanner.text_since(start)
  if not scanner.eat("\"") { fail :bad_label_value }
  value
}

// Skips any blanks, and then consumes `mark` if it comes next.
fn eat_mark(edit scanner: Scanner, mark: Str) -> Bool {
  scanner.skip_while(blanks)
  scanner.eat(mark)
}

fn next_word(edit scanner: Scanner) -> Str {
  scanner.skip_while(blanks)
  scanner.eat_until_one_of(blanks)
}

// Any line that isn't blank or a comment.
pub spec fn is_sample(line: Str) -> Bool {
  line.bytes.get(line.bytes.skip(0, blanks)) is some(first) and first != '#'
}

// The scanner is reading this line, and what it has left is the line's end.
spec fn is_within(scanner: Scanner, line: Str) -> Bool {
  scanner.text == line and scanner.rest.bytes == line.bytes[scanner.offset()..]
}

// Each value is in the line, byte for byte, with a quote on either side.
spec fn are_verbatim(labels: [Label], line: Str) -> Bool {
  every label in labels {
    any opening in 0..line.size { is_quoted(label.value, line, opening) }
  }
}

spec fn is_quoted(value: Str, line: Str, opening: Int) -> Bool {
  closing = opening + 1 + value.size
  0 <= opening
    and closing < line.size
    and line.bytes[opening] == '"'
    and line.bytes[closing] == '"'
    and line.bytes[opening + 1..closing] == value.bytes
}
