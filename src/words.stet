// The words that queries and plans are written in.
//
// Names and arguments can hold any bytes. In this program they're Texts in the form that
// `system.decode_file_name` gives, and `quote` is the one way to show them.
import system

pub type Word = bare(Text) | quoted(Text) | symbol(Text)

pub data SyntaxError { message: Text }

const symbols = ascii_set("()<>")
const word_ends = ascii_set("()<>\"' \t\r\n")
const plain = ascii_set_where(c => c.is_letter() or c.is_digit() or "-_./=:,+@%".has(c))

pub spec fn is_one_line(text: [u8]) -> Bool {
  every byte in text { byte != '\n' and byte != '\r' }
}

// Returns the text as one word that `split` reads back, on one line and safe for a terminal.
pub fn quote(text: Str) -> Text {
  claim is_one_line(result)

  if not text.is_empty() and text.bytes.all(byte => plain.has(byte)) { return text }

  var word = "\""
  for char in text.chars {
    invariant is_one_line(word)

    if char.is_unsafe_to_print() {
      for byte in system.raw_name_bytes("{char}") { word.add("\\x{byte.hex(2)}") }
    } else {
      if char is '"' | '\\' { word.push('\\') }
      word.push_char(char)
    }
  }

  word + "\""
}

// Between double quotes, a backslash begins \", \\ or \xNN. Single quotes have no escapes.
pub fn split(text: Str) -> List<Word> {
  var words = List<Word>(), rest = text.trim_start()
  while rest.get(0) is some(first) {
    (word, after) = if symbols.has(first) {
      (Word.symbol(rest[..1]), rest[1..])
    } else if first == '"' {
      read_escaped(rest[1..])
    } else if first == '\'' {
      (inside, some(behind)) = rest[1..].cut('\'') else fail unclosed_quote()
      (Word.quoted(inside), behind)
    } else {
      end = rest.find_in(word_ends) else rest.size
      (Word.bare(rest[..end]), rest[end..])
    }

    words.push(word)
    rest = after.trim_start()
  }

  words
}

// Reads as far as the closing double quote, and also returns what follows it.
fn read_escaped(text: Str) -> (Word, Str) {
  var bytes = List<u8>(), rest = text
  loop {
    end = rest.find_in(ascii_set("\"\\")) else fail unclosed_quote()
    bytes.extend(system.raw_name_bytes(rest[..end]))
    if rest[end] == '"' {
      return (:quoted(system.decode_file_name(bytes)), rest[end + 1..])
    }

    (byte, size) = read_escape(rest.bytes[end + 1..])
      else fail SyntaxError { message: `between double quotes, \ has to begin \", \\ or \xNN` }

    bytes.push(byte)
    rest = rest[end + 1 + size..]
  }
}

// Returns the byte that an escape stands for, and the escape's size without its backslash.
fn read_escape(escape: [u8]) -> (u8, Size)? {
  match escape {
    ['"' | '\\', ..] => (escape[0], 1)
    ['x', _, _, ..] => (try u8.of(try escape[1..3].parse_digits(16)), 3)
    else => none
  }
}

fn unclosed_quote() -> SyntaxError { SyntaxError { message: "a quote isn't closed" } }

pub fn Word.text(self) -> Str {
  match self {
    :bare(text) | :quoted(text) | :symbol(text) => text
  }
}
