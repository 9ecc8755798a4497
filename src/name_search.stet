// Finds a name in a text. That's a row of whole words which spells the name, however it's broken
// up, and with any word in the singular or the plural. Nothing here knows of brands.
import ./plurals
import ./words

// `other_forms` are its singulars and plurals.
pub type Word { letters: Text, other_forms: List<Text> }

// Gets a text ready to be searched. Do that once, however many names are looked for.
pub fn words_of(text: Str) -> List<Word> {
  words.split(text).map(letters => Word { letters, other_forms: plurals.other_forms(letters) })
}

// `letters` is its words, run together.
pub type Name { pub readonly as_entered: Text, words: List<Word>, letters: Text }

pub fn Name.new(as_entered: Str) -> Name {
  split = words.split(as_entered)
  var named = List<Word>()
  for at, letters in split {
    other_forms = if at == split.size - 1 {
      plurals.other_forms_ending_name(letters)
    } else {
      plurals.other_forms(letters)
    }

    named.push(Word { letters, other_forms })
  }

  Name { as_entered, words: named, letters: split.join("") }
}

pub fn Name.is_in(self, text: [Word]) -> Bool { not @spans_in(text).is_empty() }

// The position of the word where the text first has this name.
pub fn Name.position_in(self, text: [Word]) -> Int? { @spans_in(text).first()?.from }

// Whether the text has this name anywhere but inside `excuse`. A plural of that doesn't count,
// since it could be just this name.
pub fn Name.is_in_apart_from(self, excuse: Name, text: [Word]) -> Bool {
  spans = @spans_in(text)
  if spans.is_empty() { return false }
  excused = excuse.exact_spans_in(text)
  spans.any(span => not excused.any(it => it.from <= span.from and span.to <= it.to))
}

// ## Where a name is

// The words from one position up to another.
data Span { from: Int, to: Int }

// A place among some words: the position of a word, and how many of its bytes have been read.
data Place { word: Int, read: Int = 0 }

Place is Ordered

fn Name.spans_in(self, text: [Word]) -> List<Span> {
  var spans = List<Span>()
  if @letters.is_empty() { return spans }

  // No plural changes the first two letters, so those rule out most rows quickly.
  opening = @letters.bytes[..min(2, @letters.size)]
  for from, word in text {
    if word.letters[0] != opening[0] or place_after(text, Place { word: from }, opening) is none {
      continue
    }

    if (@exact_end(text, from) else @end_with_plurals(text, from)) is some(to) {
      spans.push(Span { from, to })
    }
  }

  spans
}

fn Name.exact_spans_in(self, text: [Word]) -> List<Span> {
  var spans = List<Span>()
  for from in 0..text.size {
    if @exact_end(text, from) is some(to) { spans.push(Span { from, to }) }
  }

  spans
}

fn Name.exact_end(self, text: [Word], from: Int) -> Int? {
  end = try place_after(text, Place { word: from }, @letters)
  if end.read == 0 { end.word } else { none }
}

// Returns none unless the words go on with `letters`.
fn place_after(among: [Word], from: Place, letters: [u8]) -> Place? {
  var at = from, rest = letters
  while not rest.is_empty() {
    unread = (try among.get(at.word)).letters.bytes[at.read..]
    if unread.size > rest.size and unread.starts_with(rest) {
      return Place { word: at.word, read: at.read + rest.size }
    }

    rest = try rest.strip_prefix(unread)
    at = Place { word: at.word + 1 }
  }

  at
}

// ## Allowing for plurals
// The text and the name are read side by side. At each step one of them leads, by finishing its
// word in any of that word's forms, and the other has to follow with the same letters. Either may
// lead, since either may have two words run together, as in "Meatballs" and "meat ball".

data Progress { in_text: Place, in_name: Place }

Progress is Ordered

// Where the two are after a step.
data Step { leader: Place, follower: Place }

// The earliest places go first, so that none is tried twice and the row is the shortest.
fn Name.end_with_plurals(self, text: [Word], from: Int) -> Int? {
  start = Progress { in_text: Place { word: from }, in_name: Place { word: 0 } }
  var pending: List<Progress> = [start], steps = List<Step>()
  while pending.min() is some(at) {
    pending.retain(it => it != at)
    if at.in_name.word == @words.size and at.in_text.read == 0 { return at.in_text.word }

    // The text leads.
    find_steps(edit steps, text, at.in_text, @words, at.in_name)
    for step in steps {
      pending.push(Progress { in_text: step.leader, in_name: step.follower })
    }

    // The name leads.
    find_steps(edit steps, @words, at.in_name, text, at.in_text)
    for step in steps {
      pending.push(Progress { in_name: step.leader, in_text: step.follower })
    }
  }

  none
}

// Fills `steps` with each way for the leader to finish its word. Returning a new list was slower.
fn find_steps(
  edit steps: List<Step>,
  leader: [Word],
  at: Place,
  follower: [Word],
  follower_at: Place,
) {
  steps.clear()
  word = leader.get(at.word) else return
  (done, unread) = (word.letters.bytes[..at.read], word.letters.bytes[at.read..])
  next = Place { word: at.word + 1 }
  if place_after(follower, follower_at, unread) is some(end) {
    steps.push(Step { leader: next, follower: end })
  }

  for form in word.other_forms {
    rest = form.bytes.strip_prefix(done) else continue
    end = place_after(follower, follower_at, rest) else continue

    // A plural's "s" isn't taken from the start of a word, so "hot spot" doesn't spell "Hot Pot".
    if end.read != 1 { steps.push(Step { leader: next, follower: end }) }
  }

  // The leader may also pass over the "s" of a word such as "Shepherd's".
  if leader.get(next.word) is some(it) and plurals.is_detached_s(word.letters, it.letters) {
    steps.append(steps.map(step => Step { ..step, leader: Place { word: next.word + 1 } }))
  }
}
