// Two made-up months at a help desk, each partly sorted. In their files, # begins a heading, + a
// note that has been placed, - one that hasn't, and ? one that no heading suits.
import random
import ../rules/outline { Outline }
import ../rules/tree { HeadingId, Title }

const english_text: Str = embed "english.txt"
const japanese_text: Str = embed "japanese.txt"

pub table Sample | source: Str {
  english        | english_text
  japanese       | japanese_text
}

// `answer` is where a person would put the note. Only the tests use it for a note that isn't
// placed.
pub data Remark { text: Text, answer: HeadingId?, is_placed: Bool }

pub fn Sample.outline(self) -> Outline {
  var (outline, remarks) = @read()

  // Calls don't come in by subject.
  var shuffler = random.new(7)
  shuffler.shuffle(edit remarks)
  for remark in remarks {
    id = outline.add_note(remark.text)
    if remark.is_placed { outline.place([id], remark.answer) }
  }

  outline
}

// Returns the headings, and the notes that are still to be added to them.
pub fn Sample.read(self) -> (Outline, List<Remark>) {
  var outline = Outline(), remarks = List<Remark>()
  var top: HeadingId? = none, latest: HeadingId? = none
  for line in @source.lines() {
    (sign, some(text)) = line.cut(' ') else panic("each line of a sample begins with a sign")
    title = Title.of(text) else panic("no line of a sample is blank")
    match sign {
      "#" => {
        top = outline.add_heading(title, none)
        latest = top
      }
      "##" => latest = outline.add_heading(title, top)
      "?" => remarks.push(Remark { text, answer: none, is_placed: false })
      else => remarks.push(Remark { text, answer: latest, is_placed: sign == "+" })
    }
  }

  (outline, remarks)
}
