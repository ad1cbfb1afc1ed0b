// The board of an imaginary notes app, which a first visit shows.
import ./reading/pasted
import ./reading/titles
import ./rules/board { Board }
import ./rules/card { Stage }
import ./rules/version { Version }

const texts: Str = embed "sample.txt"

pub fn sample_board() -> Board {
  var sample = Board()
  for text in pasted.split(texts) { sample.add(pasted.read_report(text), titles.title_of(text)) }

  place(edit sample, 1, :verified, fix: "2.9.0")
  place(edit sample, 3, :verified, fix: "2.8.0")
  place(edit sample, 4, :fixed, fix: "2.10.0")
  place(edit sample, 6, :fixed, fix: "2.9.1")
  place(edit sample, 8, :fixing)
  place(edit sample, 11, :confirmed)
  place(edit sample, 13, :confirmed)
  for (dropped, target) in [(2, 1), (5, 4), (7, 6), (9, 8), (10, 8)] {
    sample.merge(dropped, target)
  }

  sample
}

fn place(edit sample: Board, id: Int, stage: Stage, fix: Str = "") {
  sample.move(id, stage, fix: Version.parse(fix)) catch _ { panic("the sample breaks a rule") }
}
