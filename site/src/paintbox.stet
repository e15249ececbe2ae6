// What's inside the dolls of each paint. Dolls that are painted alike share their insides because
// there's only this one copy of them.
import ./doll { Doll, Insides, Paint, Refusal, max_nesting }

// A paint's level is how many times its doll can be opened, one inside another.
type Level = Int where it > 0

// Every doll is of a lower level than the one that she's in, so none can contain herself.
pub type Paintbox { pub readonly insides: Map<Paint, Insides>, levels: Map<Paint, Level> }
  claim every paint, dolls in @insides {
    @levels.get(paint) is some(level) and are_below(dolls, level, @levels)
  }
  claim every _, level in @levels { level <= max_nesting }
  // No inner doll wears a paint that has been forgotten.
  claim every _, dolls in @insides {
    every doll in dolls { is_described(doll, @insides) }
  }

pub spec fn is_described(doll: Doll, insides: Map<Paint, Insides>) -> Bool {
  if doll.paint is some(paint) { insides.has(paint) }
}

fn are_below(dolls: [Doll], level: Int, levels: Map<Paint, Level>) -> Bool {
  dolls.all(doll => {
    paint = doll.paint else return true
    levels.get(paint) is some(inner) and inner < level
  })
}

// Gives out levels from the smallest dolls up. A paint that never gets one contains itself, or
// contains a paint that `insides` doesn't describe.
pub fn Paintbox.new(take insides: Map<Paint, Insides>) -> Paintbox {
  claim if succeeds { result.insides == insides }

  var levels = Map<Paint, Level>()
  for level in 1..=insides.size {
    invariant every paint, given in levels {
      insides.get(paint) is some(dolls) and are_below(dolls, given, levels)
    }

    for paint, dolls in insides {
      if not levels.has(paint) and are_below(dolls, level, levels) { levels[paint] = level }
    }
  }

  if insides.any((paint, _) => not levels.has(paint)) { fail Refusal.contains_itself }
  if levels.any((_, level) => level > max_nesting) { fail Refusal.too_deep }
  Paintbox { insides, levels }
}

// The dolls that are directly inside this one.
pub fn Paintbox.inside(self, doll: Doll) -> [Doll] {
  claim if doll.paint is some(paint) and @insides.get(paint) is some(dolls) {
    result == dolls
  } else {
    result.is_empty()
  }

  claim every inner in result { level_of(self, inner) < level_of(self, doll) }

  paint = doll.paint else return []
  @insides.get(paint) else return []
}

// However many times you open a doll and take out one of those inside her, you never come to
// another with the same paint.
pub proof fn no_doll_contains_itself(box: Paintbox, chain: [Doll]) {
  require chain.size >= 2
  require every i in 1..chain.size { box.inside(chain[i - 1]).has(chain[i]) }
  claim chain[0].paint != chain[chain.size - 1].paint

  prove every i in 1..chain.size { level_of(box, chain[i]) < level_of(box, chain[0]) }
}

pub spec fn level_of(box: Paintbox, doll: Doll) -> Int {
  claim 0 <= result <= max_nesting

  paint = doll.paint else return 0
  box.levels.get(paint) else 0
}
