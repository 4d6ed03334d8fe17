// Edits for the tests of several modules.
import ./edits { Edit, Edits }

// Makes edits numbered from 1. "b a c" writes b, having read a and c.
pub fn edits_of(sketches: [Str]) -> Edits {
  var edits = Edits()
  for index, sketch in sketches {
    documents: List<Text> = sketch.words().map(word => "{word}")
    edits[index + 1] = Edit {
      author: "ann",
      document: documents[0],
      text: "text {index + 1}",
      reads: Set.of(documents[1..]),
    }
  }

  edits
}
