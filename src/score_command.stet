// The score command, which answers each line of its input as it comes.
import cores
import io
import ./bulk
import ./input
import ./scorer { Scorer }
import ./trie { Trie }
import ./word_list

// Reads the grids from standard input if none is given.
pub fn print_scores(words: Trie, texts: [Text]) {
  var counter = Scorer.new(words)
  for text in texts {
    scored = input.parse_grid(text)
    Console.print("{scored.text()} {counter.score(scored)}")
  }

  if not texts.is_empty() { return }
  _ = cores.fold_stream(
    LineReader { file: io.stdin(), partial_line: [], is_at_start: true },
    LineReader.next_lines,
    :in_order,
    0,
    lines => bulk.score_lines(words, lines),
    (edit _, take scores) => {
      Stdout.write(scores.output)
      _ = Stdout.flush()
      if scores.unread is some(text) {
        _ = input.parse_grid(text)  // This fails with the reason.
        panic("the two ways of reading a grid disagree")
      }
    },
  )
}

type LineReader { file: io.Reader, partial_line: List<u8>, is_at_start: Bool }

// Returns the whole lines that have come in. It doesn't wait for more, since whoever writes them
// may be waiting for the scores.
fn LineReader.next_lines(edit self) -> List<u8>? {
  var lines = replace(edit @partial_line, [])
  while @file.next() is some(chunk) {
    end = chunk.find_last('\n').map(at => at + 1)
    lines.extend(chunk[..end else chunk.size])
    if end is some(at) {
      @partial_line.extend(chunk[at..])
      break
    }
  }

  if lines.is_empty() { return none }
  if replace(edit @is_at_start, false) and lines.starts_with(word_list.byte_order_mark) {
    lines.remove_range(0, word_list.byte_order_mark.size)
  }

  lines
}
