// Where each doll of a piece goes, from one step of its history to the next.
import ./backwards { reads_both_ways }
import ./changes { Change }
import ./doll { Count }
import ./pasting { keeps_her_dolls }
import ./piece { Piece, Place }
import ./rearranging { Rearrangement, is_offered, row_of }

// What a step does to the dolls' places. Each has an opposite, which is what its Undo does.
pub type Step =
  // Every doll that's left stands where she did.
  | in_place
  // Another piece takes the stage, so none is left.
  | switch
  // She and her echoes hold other dolls than they did.
  | refill(Place)
  // All that's inside her and her echoes is reversed.
  | turn(Place)
  // Her row changes, wherever her parent's paint is worn.
  | shuffle(Place, Shuffle)
  | enclose(family: Int, count: Count)
  | unwrap(family: Int, count: Count)
  | add_family(Int)
  | remove_family(Int)

// What happens to the positions in a row.
pub type Shuffle =
  | swap(first: Int)
  | rotate(first: Int, size: Int)
  | insert(at: Int)
  | remove(at: Int)
  | gather(at: Int, count: Int)
  | spread(at: Int, count: Int)

// Every change is listed, so that a new one has to say what becomes of the dolls.
pub fn step_of(piece: Piece, place: Place, change: Change) -> Step {
  match change {
    :open(_) | :set_girth(_) | :toggle_silence | :give_own_paint => :in_place
    :repaint(paint) if piece.doll_at(place)?.paint == paint => :in_place
    :repaint(_) => :refill(place)
    :backwards => :turn(place)
    :rearrange(how) if not is_offered(piece, place, how) => :in_place
    :rearrange(how) => :shuffle(place, shuffle_of(piece, place, how))
    :enclose(count) => :enclose(place.family, count)
    :add_family => :add_family(piece.families.size)
    :remove_family => :remove_family(place.family)
  }
}

pub fn step_of_paste(was: Piece, now: Piece, place: Place) -> Step {
  if keeps_her_dolls(was, now, place) { :in_place } else { :refill(place) }
}

fn shuffle_of(piece: Piece, place: Place, how: Rearrangement) -> Shuffle {
  row = row_of(piece, place) else panic("she has sisters")
  match how {
    :earlier => :swap(row.at - 1)
    :later => :swap(row.at)
    :start_here => :rotate(row.at, row.dolls.size)
    :twin => :insert(row.at + 1)
    :take_out => :remove(row.at)
    :group(count) => :gather(row.at, count)
    :ungroup => :spread(row.at, piece.box.inside(row.dolls[row.at]).size)
  }
}

pub fn Step.opposite(self) -> Step {
  match self {
    :in_place | :switch | :refill(_) | :turn(_) => self
    :shuffle(place, shuffle) => :shuffle(place, shuffle.opposite())
    :enclose(family, count) => :unwrap(family, count)
    :unwrap(family, count) => :enclose(family, count)
    :add_family(family) => :remove_family(family)
    :remove_family(family) => :add_family(family)
  }
}

fn Shuffle.opposite(self) -> Shuffle {
  match self {
    :swap(_) => self
    :rotate(first, size) => :rotate(size - first, size)
    :insert(at) => :remove(at)
    :remove(at) => :insert(at)
    :gather(at, count) => :spread(at, count)
    :spread(at, count) => :gather(at, count)
  }
}

// Where the doll who stands at `from` in `piece` stands once this step is taken from it. If she's
// gone, it's none or an empty place.
pub fn Step.destination(self, piece: Piece, from: Place) -> Place? {
  match self {
    :in_place => from
    :switch => none
    :refill(place) => if echo_around(piece, place, from) is none { from } else { none }
    :turn(place) => {
      echo = echo_around(piece, place, from) else return from
      Place { ..from, path: echo.path + turned_path(piece, echo, from.path[echo.path.size..]) }
    }
    :shuffle(place, shuffle) => {
      echo = echo_on_the_way(piece, place, from) else return from
      depth = echo.path.size - 1
      Place { ..from, path: from.path[..depth] + try shuffle.path_after(from.path[depth..]) }
    }
    :enclose(family, _) | :unwrap(family, _) if family != from.family => from

    // She keeps her time, so the rounds that the new bare dolls fill are gone.
    :enclose(_, count) if from.repeat % count != 0 => none
    :enclose(_, count) => Place { ..from, repeat: from.repeat / count, path: [0] + from.path }
    :unwrap(_, _) if from.path.first() != 0 => none
    :unwrap(_, count) => Place { ..from, repeat: from.repeat * count, path: from.path[1..] }
    :add_family(family) | :remove_family(family) if from.family < family => from
    :add_family(_) => Place { ..from, family: from.family + 1 }
    :remove_family(family) if from.family == family => none
    :remove_family(_) => Place { ..from, family: from.family - 1 }
  }
}

// The doll at `place` or an echo of her, in a row that the way in to `other` passes through. No
// doll contains herself, so there's one at most. An outermost doll's echoes are her other rounds.
fn echo_on_the_way(piece: Piece, place: Place, other: Place) -> Place? {
  var outer = Place { ..other, path: [] }
  parent = place.parent() else return if other.family == place.family { outer } else { none }
  paint = piece.doll_at(parent)?.paint
  for position in other.path {
    if piece.doll_at(outer)?.paint == paint { return outer.child(place.path[parent.path.size]) }
    outer.path.push(position)
  }

  none
}

// The doll at `place` or an echo of her, who has `other` inside her.
fn echo_around(piece: Piece, place: Place, other: Place) -> Place? {
  echo = try echo_on_the_way(piece, place, other)
  if echo != other and other.path.starts_with(echo.path) { echo } else { none }
}

// `path` leads in from the doll at `outer`. Each row is reversed unless its paint is left alone.
fn turned_path(piece: Piece, outer: Place, path: [Int]) -> List<Int> {
  (some(position), some(doll)) = (path.first(), piece.doll_at(outer)) else return path
  last = piece.box.inside(doll).size - 1
  turned = if reads_both_ways(piece.box, doll) { position } else { last - position }
  [turned] + turned_path(piece, outer.child(position), path[1..])
}

// `path` begins with a position in the row.
fn Shuffle.path_after(self, path: [Int]) -> List<Int>? {
  (position, deeper) = (path[0], path[1..])
  match self {
    :swap(first) if position == first => [first + 1] + deeper
    :swap(first) if position == first + 1 => [first] + deeper
    :swap(_) => path
    :rotate(first, size) => [(position - first).floor_mod(size)] + deeper
    :insert(at) | :remove(at) | :gather(at, _) | :spread(at, _) if position < at => path
    :insert(_) => [position + 1] + deeper
    :remove(at) if position == at => none
    :remove(_) => [position - 1] + deeper
    :gather(at, count) if position < at + count => [at, position - at] + deeper
    :gather(_, count) => [position - count + 1] + deeper
    :spread(at, _) if position == at => [at + try deeper.first()] + deeper[1..]
    :spread(_, count) => [position + count - 1] + deeper
  }
}
