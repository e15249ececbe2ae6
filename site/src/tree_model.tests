// A slow, plain account of rearranging and pasting, from README.md's words. It has every doll of a
// piece standing by herself, and changes each echo separately. It calls none of the code that it
// checks.
import random
import ./changes { Change }
import ./doll { Doll, Refusal }
import ./model
import ./piece { Piece, Place }

// `from` is where she stood before the change. A paint of 24 or more is a fresh one.
pub data Tree { paint: Int?, girth: Int, is_silent: Bool, from: Place?, inside: List<Tree> }

const fresh = 24

// Each round of each family, with its place.
pub fn trees_of(piece: Piece) -> List<(Place, Tree)> {
  var trees = List<(Place, Tree)>()
  for family, doll in piece.families {
    for repeat in 0..model.loop_bars(piece) / doll.girth {
      place = Place { family, repeat }
      trees.push((place, grown(piece, doll, place)))
    }
  }

  trees
}

fn grown(piece: Piece, doll: Doll, place: Place) -> Tree {
  var inside = List<Tree>()
  if doll.paint is some(paint) {
    for position, inner in piece.box.insides[paint] {
      inside.push(grown(piece, inner, place.child(position)))
    }
  }

  paint = doll.paint.map(it => Int(it))
  Tree { paint, girth: doll.girth, is_silent: doll.is_silent, from: place, inside }
}

// Every doll with her place, each before those inside her.
pub fn all_in(trees: [(Place, Tree)]) -> List<(Place, Tree)> {
  trees.flat_map(((place, tree)) => {
    inner = List.filled_by(tree.inside.size, i => (place.child(i), tree.inside[i]))
    [(place, tree)] + all_in(inner)
  })
}

// They have to be the same in all but the colors of the model's fresh paints.
pub fn expect_same_dolls(modeled: [(Place, Tree)], actual: [(Place, Tree)]) {
  expect actual.size == modeled.size
  var paints = Map<Int?, Int?>()
  for i, (place, tree) in modeled {
    (real_place, real) = actual[i]
    expect (real_place, real.girth, real.is_silent) == (place, tree.girth, tree.is_silent)
    expect paints.get_or_insert(tree.paint, real.paint) == real.paint
  }

  // A paint that isn't fresh keeps its color, and no two paints have become one.
  expect paints.all((paint, real) => paint == real or paint is some(it) and it >= fresh)
  expect Set.of(paints.values()).size == paints.size
}

// Shallow dolls are as likely as deep ones, though there are far fewer.
pub fn some_place(piece: Piece, seed: u32) -> Place {
  var dice = random.new(seed)
  places = all_in(trees_of(piece)).map(it => it.0)
  place = places[dice.below(places.size)]
  Place { ..place, path: place.path[..min(place.path.size, dice.below(9))] }
}

// Returns every doll as she is after the change, or fails with a limit that it breaks.
pub fn changed(piece: Piece, place: Place, change: Change) -> List<(Place, Tree)> {
  var trees = trees_of(piece)
  dolls = all_in(trees)
  echoes = echoes_of(dolls, place)
  elsewhere = Set.of(dolls.filter_map(((other, tree)) => {
    if echoes.any(echo => is_within(other, echo)) { none } else { tree.paint }
  }))

  for edit (_, tree) in trees { change_in(edit tree, echoes, change, elsewhere) }

  after = all_in(trees)
  if Set.of(after.filter_map(((_, tree)) => tree.paint)).size > 24 { fail Refusal.out_of_paint }
  if after.any(((at, _)) => at.path.size > 8) { fail Refusal.too_deep }
  if after.size > 1500 { fail Refusal.too_many_dolls }
  after
}

// She's among them herself.
pub fn echoes_of(dolls: [(Place, Tree)], place: Place) -> List<Place> {
  position = place.path.last()
    else return dolls.map(it => it.0).filter(at => at.family == place.family and at.path.is_empty())

  parent = dolls.first_where(((at, _)) => at.child(position) == place) else panic("no parent")
  dolls.filter(((_, tree)) => tree.paint == parent.1.paint).map(((at, _)) => at.child(position))
}

pub fn is_within(inner: Place, outer: Place) -> Bool {
  Place { ..inner, path: inner.path[..min(inner.path.size, outer.path.size)] } == outer
}

fn change_in(edit tree: Tree, echoes: [Place], change: Change, elsewhere: Set<Int>) {
  is_echo = tree.from is some(place) and echoes.has(place)
  if is_echo and change is :backwards { return reverse_all(edit tree, elsewhere) }
  for edit inner in tree.inside { change_in(edit inner, echoes, change, elsewhere) }
  at = tree.inside.find_where(inner => inner.from is some(place) and echoes.has(place)) else return
  change_row(edit tree.inside, at, change)
}

fn change_row(edit row: List<Tree>, at: Int, change: Change) {
  :rearrange(how) = change else return
  match how {
    :earlier => if at > 0 { row.swap(at, at - 1) }
    :later => if at < row.size - 1 { row.swap(at, at + 1) }
    :start_here => for _ in 0..at {
      first = row.remove(0)
      row.push(first)
    }
    :twin => row.insert(at + 1, twin_of(row[at]))
    :take_out => _ = row.remove(at)
    :group(count) => if at + count <= row.size and count < row.size {
      var group = Tree { paint: fresh, girth: 0, is_silent: false, from: none, inside: [] }
      for _ in 0..count { group.inside.push(row.remove(at)) }
      group.girth = shares(group.inside)
      make_smallest(edit group.inside)
      row.insert(at, group)
      make_smallest(edit row)
    }
    :ungroup => if not row[at].inside.is_empty() {
      her = row.remove(at)
      for edit sister in row { sister.girth *= shares(her.inside) }
      for inner in her.inside.reversed() {
        is_silent = inner.is_silent or her.is_silent
        row.insert(at, Tree { ..inner, girth: inner.girth * her.girth, is_silent })
      }

      make_smallest(edit row)
    }
  }

  if row.size > 7 { fail Refusal.row_too_long }
  if row.size < 2 { fail Refusal.row_too_short }
  if row.any(tree => tree.girth > 9) { fail Refusal.too_many_shares }
}

fn twin_of(tree: Tree) -> Tree {
  Tree { ..tree, from: none, inside: tree.inside.map(twin_of) }
}

fn shares(row: [Tree]) -> Int { row.sum(tree => tree.girth) }

// Tries each number of shares in turn, until every doll's part of them is whole.
fn make_smallest(edit row: List<Tree>) {
  var total = 1
  old_total = shares(row)
  while row.any(tree => tree.girth * total % old_total != 0) { total += 1 }
  for edit tree in row { tree.girth = tree.girth * total / old_total }
}

fn reverse_all(edit tree: Tree, elsewhere: Set<Int>) {
  if reading(tree, is_backwards: true) == reading(tree) { return }
  tree.inside.reverse()
  if tree.paint is some(paint) and elsewhere.has(paint) { tree.paint = fresh + paint }
  for edit inner in tree.inside { reverse_all(edit inner, elsewhere) }
}

fn reading(tree: Tree, is_backwards: Bool = false) -> Text {
  var parts = tree.inside.map(inner => reading(inner, is_backwards: is_backwards))
  if is_backwards { parts.reverse() }
  "{tree.girth} {tree.is_silent} {tree.paint else -1} ({parts.join(", ")})"
}

// `original` is the doll as she was copied. Returns each family's outermost doll after the paste.
pub fn pasted(piece: Piece, place: Place, original: Tree, is_outermost: Bool) -> List<Tree> {
  var trees = trees_of(piece)
  dolls = all_in(trees)
  var her = in_paints_of(dolls, original)
  if is_outermost != place.path.is_empty() { her.girth = tree_at(piece, place).girth }
  for edit (_, tree) in trees { paste_in(edit tree, echoes_of(dolls, place), her) }
  trees.filter(((at, _)) => at.repeat == 0).map(it => it.1)
}

pub fn tree_at(piece: Piece, place: Place) -> Tree {
  all_in(trees_of(piece)).first_where(((at, _)) => at == place)?.1 else panic("no doll is there")
}

fn in_paints_of(dolls: [(Place, Tree)], tree: Tree) -> Tree {
  paint = tree.paint else return tree
  is_kept = dolls.first_where(((_, other)) => other.paint == paint) is some((_, other))
    and other.inside.map(inner => reading(inner)) == tree.inside.map(inner => reading(inner))
  inside = tree.inside.map(inner => in_paints_of(dolls, inner))
  Tree { ..tree, paint: if is_kept { paint } else { fresh + paint }, inside }
}

fn paste_in(edit tree: Tree, echoes: [Place], her: Tree) {
  if tree.from is some(place) and echoes.has(place) {
    tree = her
  } else {
    for edit inner in tree.inside { paste_in(edit inner, echoes, her) }
  }
}

// Every rule that a piece with these outermost dolls would break.
pub fn broken_by(families: [Tree]) -> List<Refusal> {
  var bars = 1, broken = List<Refusal>()
  while families.any(tree => bars % tree.girth != 0) { bars += 1 }
  dolls = families.flat_map(all_within)
  if dolls.any(((_, tree)) => contains_itself(tree)) { broken.push(:contains_itself) }
  if Set.of(dolls.filter_map(((_, tree)) => tree.paint)).size > 24 { broken.push(:too_many_paints) }
  if dolls.any(((at, _)) => at.path.size > 8) { broken.push(:too_deep) }
  if families.sum(tree => all_within(tree).size * bars / tree.girth) > 1500 {
    broken.push(:too_many_dolls)
  }

  broken
}

// She's among them herself.
pub fn all_within(tree: Tree) -> List<(Place, Tree)> { all_in([(Place { family: 0 }, tree)]) }

fn contains_itself(tree: Tree) -> Bool {
  tree.inside.flat_map(all_within).any(((_, inner)) => inner.paint == tree.paint)
}
