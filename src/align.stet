// Lines up a word's letters with its sounds.
//
// The split depends only on the course, and never on the student. If it could bend to fit what a
// student knows, "back" might pass for b, a, c and a silent k before ck had been taught.
import ./course { Course }
import ./patterns { Pattern, SuffixRule }
import ./sounds { Sounds }
import ./writing

// Some of a word's letters, and the sounds that they make there. If none of the course's patterns
// fits them, `pattern` is the one that the course lacks. `rules` are the suffix rules that a
// reader needs here.
pub data Part { letters: Text, sounds: Sounds, pattern: Pattern, rules: List<SuffixRule> = [] }

// Returns the split that leaves the fewest letters and sounds unexplained. Of those, it's the one
// with the fewest patterns, then the least `reach`, and then the one whose longer patterns come
// first.
pub fn align(course: Course, spelling: Str, pronunciation: Str) -> List<Part> {
  require not spelling.is_empty()

  letters = spelling.char_list()
  var search = Search.new(course, letters, pronunciation)
  search.fill()
  search.parts()
}

// A pattern whose letters are found at some place in the word. `size` leaves out a silent e.
data Match { pattern: Pattern, size: Size, symbols: List<Text>, has_silent_e: Bool, reach: Size }

// How many letters and sounds have been used, and whether a pattern like a_e is waiting for its e.
data Place { letter: Size, sound: Size, awaits_e: Bool }

type Move = use_match(Size) | silent_e | unexplained

// The best way from a place to the end of the word, and where its first move leads.
data Route { cost: Cost, move: Move, next: Place }

// What counts against a route, worst first.
data Cost { unexplained: Int = 0, patterns: Int = 0, reach: Int = 0 }
Cost is Ordered

type Search {
  letters: List<Char>,
  symbols: List<Text>,
  matches: List<List<Match>>,  // for each letter, those that begin there
  routes: List<Route?>,        // for each place, or none if the end can't be reached from it
}

fn Search.new(course: Course, letters: [Char], pronunciation: Str) -> Search {
  symbols = sounds.symbols(pronunciation)
  Search {
    letters,
    matches: List.filled_by(letters.size, at => matches_at(course, letters[at..], pronunciation)),
    routes: List.filled((letters.size + 1) * (symbols.size + 1) * 2, none),
    symbols,
  }
}

// Returns the patterns that these letters begin with, longest first. Most make sounds that the word
// doesn't have, and leaving those out here keeps the search short.
fn matches_at(course: Course, letters: [Char], pronunciation: Str) -> List<Match> {
  var found = List<Match>()
  for size in reverse 1..min(letters.size, patterns.max_letters) + 1 {
    start = writing.text_of(letters[..size])
    for has_silent_e in [true, false] {
      if has_silent_e and not is_consonants_then_e(letters[size..]) { continue }
      key = if has_silent_e { patterns.with_silent_e(start) } else { copy start }
      for pattern in course.patterns_for(key) {
        if not pronunciation.contains(pattern.sounds) { continue }
        found.push(Match {
          pattern,
          size,
          symbols: sounds.symbols(pattern.sounds),
          has_silent_e,
          reach: reach(letters, size, has_silent_e),
        })
      }
    }
  }

  found
}

// If the pattern that these letters begin with ends in e, returns how many consonants it spans.
// That's 1 for the a_e of "paper" and 0 for its er, and 2 for the a_e of "table" and 1 for its le.
fn reach(letters: [Char], size: Size, has_silent_e: Bool) -> Size {
  between = if has_silent_e { letters[size..].find('e') else panic("it has its e") } else { 0 }
  ends_in_e = has_silent_e or letters[size - 1] == 'e'
  if ends_in_e { letters[..size + between].count(writing.is_consonant) } else { 0 }
}

fn is_consonants_then_e(letters: [Char]) -> Bool {
  letters.find_where(c => not writing.is_consonant(c)) is some(at) and at > 0 and letters[at] == 'e'
}

fn Search.index(self, place: Place) -> Int {
  (place.letter * (@symbols.size + 1) + place.sound) * 2 + if place.awaits_e { 1 } else { 0 }
}

// Works back from the end of the word, since every move uses at least one letter.
fn Search.fill(edit self) {
  end = Place { letter: @letters.size, sound: @symbols.size, awaits_e: false }
  @routes[@index(end)] = Route { cost: Cost {}, move: :unexplained, next: end }
  for letter in reverse 0..@letters.size {
    may_await_e = @letters[letter] == 'e' or is_consonants_then_e(@letters[letter..])
    for awaits_e in [false, true] {
      if awaits_e and not may_await_e { continue }
      var unexplained: Route? = none
      for sound in reverse 0..@symbols.size + 1 {
        place = Place { letter, sound, awaits_e }
        unexplained = @unexplained_route(place, from_next_sound: unexplained)
        @routes[@index(place)] = @best_route(place, unexplained)
      }
    }
  }
}

// A letter that no pattern explains may stand for any number of sounds. So it's either silent, or
// takes this sound along with those that it would take from the next one on.
fn Search.unexplained_route(self, place: Place, from_next_sound: Route?) -> Route? {
  next = Place { ..place, letter: place.letter + 1 }
  silent = @route_by(:unexplained, next, Cost { unexplained: 1 })
  better(silent, from_next_sound.map(route => Route {
    ..route,
    cost: route.cost.plus(Cost { unexplained: 1 }),
  }))
}

fn Search.best_route(self, place: Place, unexplained: Route?) -> Route? {
  Place { letter, sound, awaits_e } = place
  if awaits_e and not writing.is_consonant(@letters[letter]) {
    return @route_by(:silent_e, Place { letter: letter + 1, sound, awaits_e: false }, Cost {})
  }

  var best: Route? = none
  for at, found in @matches[letter] {
    if not @fits(found, place) { continue }
    next = Place {
      letter: letter + found.size,
      sound: sound + found.symbols.size,
      awaits_e: awaits_e or found.has_silent_e,
    }

    best = better(best, @route_by(:use_match(at), next, Cost { patterns: 1, reach: found.reach }))
  }

  better(best, unexplained)
}

fn Search.fits(self, found: Match, place: Place) -> Bool {
  if @symbols[place.sound..].first_items(found.symbols.size) != found.symbols { return false }
  not place.awaits_e
    or (not found.has_silent_e and @letters[place.letter..][..found.size].all(writing.is_consonant))
}

fn Search.route_by(self, move: Move, next: Place, cost: Cost) -> Route? {
  rest = try @routes[@index(next)]
  Route { cost: cost.plus(rest.cost), move, next }
}

fn Cost.plus(self, other: Cost) -> Cost {
  Cost {
    unexplained: @unexplained + other.unexplained,
    patterns: @patterns + other.patterns,
    reach: @reach + other.reach,
  }
}

// A tie goes to the first.
fn better(first: Route?, second: Route?) -> Route? {
  a = first else return second
  b = second else return first
  if b.cost < a.cost { b } else { a }
}

fn Search.route_from(self, place: Place) -> Route {
  @routes[@index(place)] else panic("any word can be split, by leaving its letters unexplained")
}

// Follows the best route. Unexplained letters that are side by side make one part.
fn Search.parts(self) -> List<Part> {
  var parts = List<Part>(), place = Place { letter: 0, sound: 0, awaits_e: false }
  var awaiting_e: Pattern? = none
  while place.letter < @letters.size {
    route = @route_from(place)
    var next = route.next
    while route.move is :unexplained
        and next.letter < @letters.size
        and @route_from(next).move is :unexplained {
      next = @route_from(next).next
    }

    letters = writing.text_of(@letters[place.letter..next.letter])

    // allow(slow-guard): it reads only this part's few symbols.
    said: Sounds = @symbols[place.sound..next.sound].join(" ")
    pattern = match route.move {
      :use_match(at) => copy @matches[place.letter][at].pattern
      :silent_e => awaiting_e.take() else panic("a silent e ends a pattern")
      :unexplained => Pattern { letters, sounds: said }
    }

    if next.awaits_e and not place.awaits_e { awaiting_e = pattern }
    parts.push(Part { letters, sounds: said, pattern })
    place = next
  }

  parts
}
