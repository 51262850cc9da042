// Reads the lines that need an answer from standard input, and writes answers to standard output.

import io
import ./rows

pub type StreamError = read_failed(io.Error) | write_failed(io.Error)

// How things stand once all of the input has been answered. A lone header is a table that has no
// rows, and whose edges aren't the file's.
pub type Ending = all_unmixed | some_not_unmixed | lone_header

// The format decides which lines are blank.
pub type Format = json | csv

// Lines count from 1, including the blank ones.
pub data Line { number: Int, text: List<u8> }

pub type Input { reader: io.Reader, pub readonly format: Format, pub readonly lines_read: Int = 0 }

pub fn Input.open(format: Format) -> Input { Input { reader: io.stdin(), format } }

// `next_line` drops a byte order mark, so this looks ahead. It asks for one byte at a time, so that
// it never waits for more than the first line.
pub fn Input.starts_with(edit self, prefix: [u8]) -> Bool {
  claim @format == old @format and @lines_read == old @lines_read

  for at, byte in prefix {
    filled = @reader.fill(at + 1) catch e { fail StreamError.read_failed(e) }
    if filled <= at or @reader.buffered()[at] != byte { return false }
  }

  true
}

fn Format.is_blank(self, text: [u8]) -> Bool {
  match self {
    :json => text.trim().is_empty()
    :csv => rows.is_blank(text)
  }
}

spec fn needs_answer(format: Format, text: [u8]) -> Bool {
  not every byte in text {
    byte is ' ' | '\t' | '\n' | '\r' | 0x0c or (byte == ',' and format is :csv)
  }
}

// The number of lines that have been read so far, and aren't blank.
pub spec fn lines_to_answer(format: Format) -> Int {
  io.Reader.read_line.calls.count(
    call => call.result is some(some(text)) and needs_answer(format, text)
  )
}

// It's the last line that was read, under its own number, and isn't blank.
pub spec fn was_just_read(format: Format, number: Int, text: [u8]) -> Bool {
  (last io.Reader.read_line returned some(read) and text == read)
    and number == io.Reader.read_line.calls.size
    and needs_answer(format, text)
}

// Skips any blank lines, and returns none once the input has ended.
pub fn Input.next_line(edit self) -> Line? {
  claim @format == old @format
  claim fails == (io.Reader.read_line failed _)
  claim before io.Reader.read_line(_, _) { lines_to_answer(old @format) == 0 }
  claim if succeeds {
    if result is some(line) {
      lines_to_answer(@format) == 1
        and @lines_read == line.number
        and was_just_read(@format, line.number - old @lines_read, line.text)
    } else {
      lines_to_answer(@format) == 0 and last io.Reader.read_line returned none
    }
  }

  loop {
    invariant lines_to_answer(old @format) == 0 and io.Reader.read_line never failed
    invariant @lines_read == old @lines_read + io.Reader.read_line.calls.size

    next = @reader.read_line() catch e { fail StreamError.read_failed(e) }
    text = next else return none
    @lines_read += 1
    if not @format.is_blank(text) { return Line { number: @lines_read, text } }
  }
}

pub fn write_line(take text: List<u8>) {
  text.push('\n')
  io.write_stdout(text) catch e { fail StreamError.write_failed(e) }
}
