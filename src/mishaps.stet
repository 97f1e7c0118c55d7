// What each thing does to Father, in the words of the teacher's edition.
import ./things { Kind }

// Each one follows the time, as in "At 7:42 the dog stood up."
pub fn encounters(kind: Kind) -> List<Str> {
  match kind {
    :door => [
      "the screen door closed before Father had finished using it.",
      "Father said that he did not need help with the screen door.",
      "Father opened the screen door with his foot, and it returned.",
    ]
    :swing => [
      "he pushed the swing out of his way. A swing is a pendulum.",
      "he set the pot on the swing, which left.",
    ]
    :skate => [
      "he found the roller skate that he had been asking about.",
      "his left foot boarded the roller skate. His right foot did not.",
    ]
    :dog => [
      "he stepped over the dog, and the dog stood up.",
      "he told the dog to stay. The dog stayed exactly there.",
    ]
    :rake => [
      "he demonstrated that a rake is a lever.",
      "he stepped on the rake, which rose to meet him.",
    ]
    :hammock => [
      "he entered the hammock and was issued from the other side.",
      "he leaned on the hammock to collect himself.",
    ]
    :hydrangea => [
      "he took a short cut that proved to be the hydrangea.",
      "he asked the hydrangea to bear his weight.",
    ]
    :hose => [
      "the garden hose took him by the ankle.",
      "he stepped into a loop of hose, and it closed.",
    ]
    :wheelbarrow => [
      "he traveled briefly by wheelbarrow.",
      "he located the wheelbarrow with his shin.",
    ]
    :birdbath => ["he embraced the birdbath, which is in two parts.", "he served the birdbath."]
    :gnome => ["he sat down where the gnome was.", "he kicked the gnome. The gnome is concrete."]
    :pool => ["he forded the wading pool.", "he stepped in the wading pool, and on the duck."]
    :flamingo => [
      "he had words with the flamingo, and lost.",
      "he seized the flamingo, which came along.",
    ]
    :rocker => [
      "he steadied himself on the rocking chair.",
      "the rocking chair rocked. His foot was under it.",
    ]
    :bottles => [
      "he took down the milk bottles, leaving a spare.",
      "he tiptoed among the milk bottles, at first.",
    ]
  }
}

// The state that a thing leaves him in, which explains whatever he does next. It follows "he was",
// and names the thing.
pub table aftermath(kind: Kind) -> Str {
  :door        => "still shouting at the screen door"
  :swing       => "walking backward, to keep an eye on the swing"
  :skate       => "on a roller skate, and was not consulted"
  :dog         => "looking over his shoulder, explaining things to the dog"
  :rake        => "seeing two of everything after the rake, and avoided the wrong one"
  :hammock     => "still rotating from the hammock"
  :hydrangea   => "wearing too much hydrangea to see"
  :hose        => "at the end of the garden hose, which is elastic"
  :wheelbarrow => "in a wheelbarrow, which has no steering"
  :birdbath    => "being pursued from the birdbath by a wren"
  :gnome       => "hopping, on account of the gnome"
  :pool        => "wet from the wading pool, and had no traction"
  :flamingo    => "carrying a flamingo, which blocked his view"
  :rocker      => "launched there by the rocking chair"
  :bottles     => "standing on one of the milk bottles, and it was going that way"
}

// Why he met the thing at all, the first time.
pub const first_excuses = [
  "he did not know it was there",
  "he thought someone had put it away",
  "he was watching the soup",
  "he was saying, “I can see perfectly well”",
]

// How the trip ends, after the time.
pub fn ending(kind: Kind) -> Str {
  match kind {
    :hydrangea => "he entered the hydrangea, where he remains."
    :hammock => "the hammock closed over him. He says he is resting."
    :pool => "he came to rest in the wading pool, which is now a broth."
    :wheelbarrow => "he sat down in the wheelbarrow, and asks to be left there."
    :swing => "he lay down under the swing, which passes over him at intervals."
    else => panic("no trip ends at the {kind.label}")
  }
}

// Questions that the crickets can't settle, with their answers.
pub const discussions = [
  ("Could Father have made two trips?", "Yes. This was suggested at the time."),
  ("Was the soup worth it?", "Answers will vary. No."),
  (
    "Mother saw everything. Why is it more scientific to ask the crickets?",
    "The crickets have not said “I told you so.”",
  ),
  ("What will the family have for supper?", "Crackers."),
  ("Why was Father taking soup outdoors?", "Science cannot answer every question."),
  ("An experiment must be repeatable. Is this one?", "Yes. See Figure 10, The Ladder."),
  ("What has Father learned?", "Accept any short answer."),
  ("The pot had a lid. Where is the lid?", "In the kitchen. Father did not need it."),
]
