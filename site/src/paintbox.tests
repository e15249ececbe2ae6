type FewPaints = Int where 0 <= it < 5

// Each paint holds a bare doll and a doll of the next paint, and the last holds `innermost`.
fn chain_of(size: Int, innermost: Paint?) -> Map<Paint, Insides> {
  var insides = Map<Paint, Insides>()
  for paint in 0..size {
    next: Paint? = if paint + 1 < size { paint + 1 } else { innermost }
    insides[paint] = [Doll {}, Doll { paint: next }]
  }

  insides
}

test "a doll can't contain herself, directly or at any depth" {
  expect Paintbox(chain_of(each(1, 2, 8, 9, 24), 0)) fails Refusal.contains_itself
}

test "dolls nest eight deep, and no deeper" {
  expect Paintbox(chain_of(8, none)).insides.size == 8
  expect Paintbox(chain_of(9, none)) fails Refusal.too_deep
}

fn leads_to(links: [(FewPaints, FewPaints)], from: Int, goal: Int, steps: Int) -> Bool {
  if steps == 0 { return false }
  for (outer, inner) in links {
    if outer == from and (inner == goal or leads_to(links, inner, goal, steps - 1)) { return true }
  }

  false
}

test "paints are refused only if one leads back to itself" (all: List<(FewPaints, FewPaints)>) {
  links = all[..min(all.size, 5)]
  var insides = Map<Paint, Insides>()
  for paint in 0..5 {
    var dolls: List<Doll> = [Doll {}, Doll {}]
    for (outer, inner) in links {
      if outer == paint { dolls.push(Doll { paint: inner }) }
    }

    insides[paint] = dolls
  }

  if links.any(((outer, _)) => leads_to(links, outer, outer, 5)) {
    expect Paintbox(insides) fails Refusal.contains_itself
  } else {
    expect Paintbox(insides).insides == insides
  }
}
