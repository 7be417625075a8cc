// Lays a line out as a viewer would, by the rules of UAX 9 that matter here. It knows only the
// characters that the tests use. test/direction.py tries the papers on a real viewer's library.
import unicode

// Some viewers take a line's direction from its first letter, and older ones don't know isolates.
pub data Viewer { follows_first_letter: Bool, knows_isolates: Bool }

pub fn any_viewer() -> Viewer {
  Viewer { follows_first_letter: each(false, true), knows_isolates: each(true, false) }
}

type Class = left | right | digit | arabic_digit | neutral

fn class_of(c: Char) -> Class {
  match c {
    '\u{200f}' | '\u{61c}' | '\u{5d0}'..='\u{5ea}' | '\u{621}'..='\u{64a}' => :right
    '\u{660}'..='\u{669}' => :arabic_digit
    _ if unicode.is_digit(c) => :digit
    _ if unicode.is_letter(c) or c == '\u{200e}' => :left
    else => :neutral
  }
}

// What's in an isolate is neutral to the rest of the line. Its own order isn't worked out.
fn Viewer.classes(self, line: [Char]) -> List<Class> {
  var classes = List<Class>(), depth = 0
  for at, c in line {
    if c is '\u{2066}'..='\u{2068}' { depth += 1 }
    is_in_number =
      c is '.' | ',' and classes.last() == :digit and line.get(at + 1).map(class_of) == :digit
    classes.push(match class_of(c) {
      _ if depth > 0 and @knows_isolates => :neutral
      _ if is_in_number => :digit
      class => class
    })

    if c == '\u{2069}' { depth -= 1 }
  }

  classes
}

fn Viewer.levels(self, line: [Char]) -> List<Int> {
  var classes = @classes(line)
  is_from_right =
    @follows_first_letter and classes.first_where(class => class is :left | :right) == :right

  // Digits after a left-to-right letter go with it.
  var follows_right = is_from_right
  for edit class in classes {
    if class is :left | :right { follows_right = class is :right }
    if class is :digit and not follows_right { class = :left }
  }

  // A neutral character goes with both of its neighbors if they agree, and otherwise with the line.
  List.filled_by(classes.size, at => {
    before = classes[..=at].last_where(class => class is not :neutral)
    after = classes[at..].first_where(class => class is not :neutral)
    sides = [before, after].map(side => side.map(class => class is not :left) else is_from_right)
    goes_right = if sides[0] == sides[1] { sides[0] } else { is_from_right }
    match classes[at] {
      :digit | :arabic_digit => 2
      _ if goes_right => 1
      else => if is_from_right { 2 } else { 0 }
    }
  })
}

// Returns the positions of the line's visible characters, from the left.
pub fn Viewer.order(self, line: [Char]) -> List<Int> {
  levels = @levels(line)
  var order = List.filled_by(line.size, at => at)
  for level in [2, 1] {
    var start = 0
    for end in 0..=line.size {
      if end < line.size and levels[end] >= level { continue }
      order[start..end].reverse()
      start = end + 1
    }
  }

  order.filter(at => not unicode.is_default_ignorable(line[at]))
}

pub fn Viewer.show(self, line: Str) -> Text {
  chars = line.char_list()
  @order(chars).map(at => "{chars[at]}").join("")
}

// These are what FriBidi shows.
test "a right-to-left word takes the numbers after it along" {
  viewer = Viewer { follows_first_letter: true, knows_isolates: true }
  expect viewer.show("CN אב  200  80.000 kg") == "CN 80.000  200  בא kg"
  expect viewer.show("אב  CN  200") == "CN  200  בא"
  expect viewer.show("١٢  ٣٤  200") == "٣٤  ١٢  200"
  expect viewer.show("CN \u{2068}א\u{2069}  200  80.000") == "CN א  200  80.000"
}
