import ./helpers { hits_of_piece }

// Each thread's time, and the families that it joins.
fn threads_of_piece(text: Str) -> List<Text> {
  find_threads(hits_of_piece(text)).map(thread => {
    "{thread.time.text()}: {thread.hits.map(hit => "{hit.place.family}").join(" ")}"
  })
}

test "one family has no threads" { expect threads_of_piece("2400_A_A.ooo").is_empty() }

test "two, three and six meet wherever any two of them do" {
  expect threads_of_piece("2400_ABC_A.oo_B.ooo_C.oooooo")
    == ["0: 0 1 2", "1/2: 0 2", "1/3: 1 2", "2/3: 1 2"]
}

test "a tenth and two tenths meet three tenths, though floats say that they don't" {
  expect threads_of_piece("2400_AB_A.o2o7o_B.3o7o") == ["0: 0 1", "3/10: 0 1"]
}

test "a silent doll has no thread" { expect threads_of_piece("2400_AB_A.-oo_B.o-o").is_empty() }

test "hits that are under a trillionth of a bar apart aren't joined" {
  var text = "2400_A2X_X.-oo"
  for i in 0..8 {
    text.add("_{Char("ABCDEFGH"[i])}.9o9o9o9o9o9o{Char("BCDEFGHo"[i])}")
  }

  expect threads_of_piece(text) == ["1: 0 1"]
  expect threads_of_piece(text.replace("A.9o", "A.9-o")).is_empty()
}
