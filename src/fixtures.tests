import ./review { Review }
import ./cases { Document }
import ./roster

pub const family = "person: Maria Alvarez; Mari\nperson: Tom Alvarez\nfind: email, phone"

// The files are called 1.txt, 2.txt and so on.
pub fn review_of(texts: [Str], list: Str = family) -> Review {
  documents = List.filled_by(texts.size, at => Document { name: "{at + 1}.txt", text: texts[at] })
  Review.new(roster.parse(list), documents)
}
