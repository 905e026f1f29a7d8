// A reading is one way to cut a word into pieces. However it's cut, the pieces join back into it.
import ./letters { Letter, bare, even, key_of, standard, text_of }
import ./particles { Particle, Role, Seam }

pub const shortest_stem = 2

// `letters` is the piece as it was typed, and `spelling` is how it's written on its own. The stem
// has no `particle`.
pub type Piece {
  pub readonly letters: List<Letter>,
  pub readonly spelling: List<Char>,
  pub readonly seam: Seam,
  pub readonly particle: Particle?,
}
  // The two spellings differ only in their marks, in look-alike letters and by the named seam.
  claim differs_only_by(@seam, bare(@letters), @spelling)
  claim if @particle is some(particle) { @spelling == particle.text.char_list() }

spec fn differs_only_by(seam: Seam, written: [Char], spelling: [Char]) -> Bool {
  kept = written.size - seam.written.char_list().size
  kept >= 0
    and written[kept..] == seam.written.char_list()
    and spelling == written[..kept] + seam.restored.char_list()
}

fn plain_stem(letters: [Letter]) -> Piece {
  Piece { letters, spelling: bare(letters), seam: :unchanged, particle: none }
}

// Returns the spelling with the seam undone, or none if the letters don't end in that seam.
fn restore(letters: [Letter], seam: Seam) -> List<Char>? {
  claim if result is some(spelling) { differs_only_by(seam, bare(letters), spelling) }

  if not seam.written.is_empty() and not ends_in_one_of(letters, seam.written) { return none }
  written = bare(letters)
  kept = try written.strip_suffix(seam.written.char_list())
  kept.list() + seam.restored.char_list()
}

// Nearly every particle and seam that's tried is ruled out by this, before any list is built.
fn ends_in_one_of(letters: [Letter], text: Str) -> Bool {
  last = standard(letters.last()?.base else return false)
  for c in text.chars {
    if c == last { return true }
  }

  false
}

fn read_particle(letters: [Letter], particle: Particle, seam: Seam) -> Piece? {
  if seam == :unchanged and not ends_in_one_of(letters, particle.text) { return none }
  spelling = try restore(letters, seam)
  if spelling != particle.text.char_list() { return none }
  Piece { letters, spelling, seam, particle }
}

fn written_size(particle: Particle, seam: Seam) -> Int {
  particle.text.char_count() - seam.restored.char_count() + seam.written.char_count()
}

pub fn Piece.role(self) -> Role { @particle?.role else :stem }

pub fn Piece.text(self) -> Text { text_of(@spelling) }

pub type Reading {
  pub readonly word: List<Letter>,
  pub readonly prefixes: List<Piece> = [],
  pub readonly stem: Piece,
  pub readonly suffixes: List<Piece> = [],
}
  claim joined(@prefixes) + @stem.letters + joined(@suffixes) == @word

pub spec fn joined(pieces: [Piece]) -> [Letter] { pieces.flat_map(piece => piece.letters) }

// The reading that leaves the word in one piece.
pub fn Reading.whole(word: [Letter]) -> Reading { Reading { word, stem: plain_stem(word) } }

pub fn Reading.pieces(self) -> List<Piece> {
  claim joined(result) == @word

  var pieces = @prefixes
  pieces.push(@stem)
  pieces.extend(@suffixes)
  pieces
}

pub fn Reading.peeled_count(self) -> Int { @prefixes.size + @suffixes.size }

pub fn Reading.piece_for(self, role: Role) -> read Piece? {
  side = if role.is_suffix() { @suffixes } else { @prefixes }
  side.first_where(piece => piece.role() == role)
}

pub fn Reading.particle_for(self, role: Role) -> Particle? { @piece_for(role)?.particle }

pub fn Reading.has(self, role: Role) -> Bool { @piece_for(role) is not none }

// The stem as a glossary would list it. That's as for "he", if it's a present verb's.
pub fn Reading.headword(self) -> List<Char> {
  if @has(:person) { ['ي'] + @stem.spelling } else { @stem.spelling }
}

// What the glossary is searched for.
pub fn Reading.key(self) -> Text {
  claim result.char_list() == @headword().map(even)

  key_of(@headword())
}

// Where the stem starts, counted from the start of the word.
pub fn Reading.stem_start(self) -> Size {
  claim result == joined(@prefixes).size

  @prefixes.flat_map(piece => piece.letters).size
}

// Takes a particle off the start of the stem, if it's there.
pub fn Reading.peel_start(self, particle: Particle, seam: Seam) -> Reading? {
  claim if result is some(peeled) { peeled.word == @word }

  size = written_size(particle, seam)
  piece = try read_particle(try @stem.letters.slice(0, size), particle, seam)
  Reading { ..self, prefixes: @prefixes + [piece], stem: plain_stem(@stem.letters[size..]) }
}

// Takes a particle off the end of the stem, if it's there.
pub fn Reading.peel_end(self, particle: Particle, seam: Seam) -> Reading? {
  claim if result is some(peeled) { peeled.word == @word }
  claim if result is some(peeled) { peeled.suffixes.first()?.particle == particle }

  cut = @stem.letters.size - written_size(particle, seam)
  piece = try read_particle(try @stem.letters.slice(cut, @stem.letters.size), particle, seam)
  Reading { ..self, stem: plain_stem(@stem.letters[..cut]), suffixes: [piece] + @suffixes }
}

// Undoes a change to the end of the stem, if it ends that way.
pub fn Reading.mend_stem(self, seam: Seam) -> Reading? {
  claim if result is some(mended) { mended.word == @word }

  spelling = try restore(@stem.letters, seam)
  Reading { ..self, stem: Piece { letters: @stem.letters, spelling, seam, particle: none } }
}
