// The people whom a listener can follow from book to book. All of them are invented.
import json { Json }

// These are the only characters that the catalog names. A list of suspects would be a spoiler in
// itself, since it would show who is still alive and free in a later book.
pub table Detective | full_name: Str  | about: Str {
  teague            | "Marian Teague" | "The harbor inspector of Port Ansel, who trusts tide tables over witnesses."
  baptiste          | "Tom Baptiste"  | "Teague's sergeant, who knows everyone's aunt and is owed a favor by most."
  obi               | "Felix Obi"     | "A sleeping-car steward, who can read a passenger from a pair of shoes."
  lark              | "Ida Lark"      | "A blind piano tuner, in front of whom people will say anything."
}

pub table Narrator | full_name: Str | about: Str {
  adeyemi          | "Ruth Adeyemi" | "A low, unhurried voice, with a dry way of landing a joke."
  brandt           | "Colm Brandt"  | "Brisk and gravelly, and still clear at double speed."
  sato             | "June Sato"    | "Light and exact, with a different voice for every suspect."
  varga            | "Peter Varga"  | "Warm and confiding, as if from the next seat on the train."
}

pub Detective is Json
pub Narrator is Json
