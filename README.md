# Nesting Doll Rhythms

This is a web page for building rhythms within rhythms, with no grid. You begin with one wooden doll
who lasts a bar, and open her into smaller dolls who share her time. Up to three families of dolls
play together, on woodblocks that the page synthesizes. It draws threads between the hits that
coincide, and warns where the detail is too fast to hear.

## Running it

The page is written in Stet, whose pages are experimental, and it has only been tried in Chromium.
You need `stet` and node, and Chromium for the tests. Run these from this folder:

    stet run --watch    # serves it at http://127.0.0.1:8080
    stet test           # runs the tests, some of them in Chromium
    stet test --scripts # also listens to the built page, and kills its browser
    stet prove          # proves the claims
    stet release        # writes the site to site/dist

## A first rhythm

The dolls stand on shelves on the stage. You click one to choose her, and change her at the
workbench, which is beside the stage, or below it on a phone. The first doll, Oak, is already
chosen. If you've used the page before, begin with *Start again with one doll*, under *Examples*.

1. Press **Play**. Oak knocks once in each bar.
2. Under "Open her into", press **2**. Two dolls now share the bar, and knock at 0 and 1/2.
3. Click the first of them, Oak 1, and press **+** to fatten her. She has 2 of 3 shares, so the
   knocks are now at 0 and 2/3.
4. Press **Add a family**. Cherry appears on a second shelf, and is chosen. A gold thread joins her
   knock to Oak's first, since both are at 0.
5. Open her into **3**. Her dolls knock at 0, 1/3 and 2/3, so a second thread appears at 2/3.

**Copy link** now gives you this address:

    http://127.0.0.1:8080/?piece=2400_AB_A.2oo_B.ooo

The text after `piece=` spells the whole piece, in parts that are joined by `_`:

| Part | What it says |
|-|-|
| `2400` | A bar lasts 2,400 ms. |
| `AB` | There are two families. Oak's outermost doll wears paint A, and Cherry's wears paint B. |
| `A.2oo` | Paint A holds a bare doll with two shares, and a bare doll with one. |
| `B.ooo` | Paint B holds three bare dolls with one share each. |

Each doll is her paint's letter, from A to X, or `o` for bare wood. A digit before her is her girth,
which is 1 if it's left out, and a `-` before her means that she's silent.

## The rules and the limits

### Dolls and families

A doll's *girth* is her number of shares of her parent's time, or of bars if she's outermost. Her
*sisters* are the other dolls in her parent, and together they make a *row*. The families repeat
until they all start together again, which makes one *loop*, and each repeat is a *round*.

Dolls who are painted alike share their insides. So a change to a doll also happens wherever her
parent's paint is worn, and in every round. The dolls in those other places are her *echoes*.

- **Open** her into two to seven dolls, which paints her. Only bare dolls knock.
- **Fatten** her, by the buttons or by dragging sideways, to give her more of her parent's time.
  Fattening an outermost doll adds a bar, and passes over any length that would need too many dolls.
- **Silence** her, and all that's inside her. She keeps her time.
- **Paint** her like another doll, and they share their insides. *Fresh paint* gives her a copy of
  her own, and bare wood closes her. A paint that no doll wears is forgotten.
- **Enclose** a family in a doll who's two or three times as long. What was there keeps its speed.
- **Add a family.** The shelves are Oak, Cherry and Birch, from low to high. If you remove a family,
  those below it move up and take the wood and pitch of their new shelves.

A button with nothing to act on is disabled, and its key does nothing. A change that would break a
limit is refused whole, with the reason.

Undo keeps 1,000 steps, and forgets them when you leave the page or another tab saves a piece. A
change that leaves the piece as it was adds no step. That's so when she swaps with a sister who's
just like her, when Backwards is pressed on a doll who reads the same both ways, and when a paste
changes nothing.

### Rearranging

| Button | Key | What it does | Who's chosen |
|-|-|-|-|
| Earlier, Later | Shift ←, Shift → | Swaps her with the sister before or after her | She is |
| Start here | H | Makes her first, and sends those before her to the end, in their order | She is |
| Twin | W | Puts a copy just after her | The copy |
| Take out | X | Removes her | The next sister, or else the one before |
| Group 2 to 6 | G, for two | Puts her and the next sisters in a new doll, who's awake and in a fresh paint. One sister at least stays outside | The new doll |
| Ungroup | U | Puts her dolls in her place, all silent if she was. Other dolls of her paint stay whole | The first of them |
| Backwards | B | Reverses all that's inside her, at every depth | She is |

Only Backwards is offered for an outermost doll.

A doll keeps her paint and silence wherever she goes, and her girth too unless her row is grouped or
ungrouped. Then no hit moves: the row, and a new doll's, get the smallest whole girths that keep
every time exact, and nothing is rounded.

Backwards leaves a paint alone if its dolls read the same both ways, by girth, silence and paint,
and so do those inside them. Any other paint is reversed and keeps its color, unless it's also worn
elsewhere. Then it stays as it is there, and in her it gives way to one reversed copy in a fresh
paint. Her echoes count as her, and not as elsewhere.

### Copying and pasting

**Copy** (C) remembers the chosen doll as she is now: her girth, her silence and all that's inside
her. It changes nothing, and says who was copied. The copy lasts until you copy another or leave the
page, through any changes, Undo, and switches to other pieces.

**Paste** (V) puts the copy in place of the chosen doll and her echoes, as one step, and chooses the
pasted doll. It's disabled until something is copied. Neither touches the computer's clipboard.

- She brings her girth, unless just one of the two dolls is outermost. Bars aren't shares, so then
  the girth that was there stays.
- She keeps each paint that the piece still has with the same insides, so edits echo between her and
  the original. As for Backwards, insides are the same only if their paints are too, at every depth.
- Each other paint gives way to one fresh paint, which is one that the piece doesn't have. If those
  run out, it's one that only the replaced doll wore, so a paste is refused for paint only if the
  result would need more than 24.
- The copy wears those fresh paints from then on, so pasting twice makes two dolls alike. Undo takes
  back a paste, but not that change of paints. A paste that's refused leaves the copy as it was.
- She can't be pasted inside a paint that she keeps, since she would contain herself. So pasting her
  inside her own unchanged original is refused, as painting is. To nest a figure in itself, copy
  her, give the original *Fresh paint*, and then paste on a doll just inside it.

### A close look

**Look closer** stretches one doll's time across the stage. The look follows its doll through every
change, Undo and Redo, and so does the choice through Undo and Redo. An enclosed doll keeps her
time, and not her round's number.

The look ends if the chosen doll isn't drawn in it, or if its own doll is gone. She's gone when a
change removes her, and also in these cases:

- Another piece takes the stage: an example, a kept piece, a link, a fresh start or another tab's
  save. That includes Undo or Redo of such a switch.
- A doll around her is given another paint, by a pot or a paste, and so holds other dolls.
  *Fresh paint* keeps the dolls that she holds.
- Her family is enclosed, and the new bare dolls fill her round.

Removing a family chooses an outermost doll, who often isn't drawn in a close look. Then the first
doll on that shelf who is drawn is chosen, so that the look goes on. The same holds when Undo or
Redo takes a family away.

### Threads, warnings and bars

The beads on the shelves mark the hits' true times, since the dolls stand a few pixels aside to make
room for their parents' walls.

- A gold thread joins hits that coincide.
- A blue ring is a hit with no thread that misses another family's by under 20 ms.
- Hatching warns where one family's hits are under 50 ms apart, and so are heard as a buzz.
- A violet band warns where the families are too fast together. That's a run of six moments or more,
  each under 50 ms after the last, unless one family has a hit at every one.

In both warnings, a run that passes the loop's end or fills the loop is one place.

A loop that's longer than a bar has its bars marked along the top of the stage, and numbered from 0.
Where they're crowded, only every second, fifth or tenth is, and so on.

### Keys and touch

The **?** button lists the keys. Space plays and stops even when a button has the focus, so press a
button with Enter.

A held key steps only as fast as the page can draw, so that it costs the music no more than single
presses do. With 300 dolls that's about ten steps a second, and with 1,500 two or three. Its steps
are heard up to 400 ms later, where a single one is heard within 250. It stops when it's let go, and
each separate press counts, however quick.

On a touch screen, a tap chooses a doll or sets the tempo, and a sideways drag fattens her or slides
it. A touch that scrolls or pinches leaves the choice, the close look, the piece, the tempo and Undo
as they were. So does a drag that's interrupted, or that a second finger joins.

### Saving, links and kept pieces

The piece is saved in the browser. A piece from a link replaces your saved one only when you change
it, or go back to it by Redo. A link that can't be read says so, and leaves your own piece on the
stage. That includes one in which a doll has more than one digit, or a digit has no doll after it.

Whenever your piece gives way to a link, an example or a fresh start, a copy is kept at the foot of
the *Examples* menu.

If there's no room for that copy, nothing is saved over your piece. The new one still opens and can
be changed, the line above the stage says that it isn't being saved, and a reload brings yours back.
So does Undo, and then yours is saved as before. Once there's room, the next change keeps yours, and
any others that have given way meanwhile, and is saved as usual.

*Name or delete your pieces*, in that menu, gives a kept piece a name of up to 40 characters, or
deletes it once you've confirmed. If a deleted piece is still on the stage, it's kept anew when it
next gives way. No number is used again. If two tabs give different pieces the same number at once,
one of those takes the next number.

### Limits

There's room for 1,500 dolls in a loop, nested eight deep, in 24 paints. A row has two to seven
dolls. A doll has at most nine shares, or nine bars if she's outermost.

No hit is left out because the buzz is dense, and none is dropped while the page is busy for up to
200 ms at a stretch, drawing included. On a four-core machine with no GPU, pieces as dense as the
limits allow keep time, at over 2,500 knocks a second. But a change that takes over 250 ms to draw
drops the knocks that were due after that. Only changing the piece did so on that machine:

| Dolls | The slowest change that was measured | What's dropped |
|-|-|-|
| up to 100 | 140 ms | nothing |
| 170 to 800 | 180 to 270 ms | now and then, up to 20 ms of knocks |
| 1,200 to 1,500 | 220 to 340 ms | often, up to 90 ms of knocks |

These are known limits too:

- A hidden tab can drop knocks after a rest of over 30 seconds.
- Backwards says "All 24 paints are in use" when it would need more than 24, even if fewer are in
  use.
- *Fresh paint* frees only one level, so deeper paints still echo.
- Deleting a kept piece frees almost no storage, since it's only marked as deleted. It stays in the
  browser, without its name, so that its number isn't used again.
- In high contrast the paint pots are blank.
- On a Russian keyboard layout, keys such as S and X do nothing.
- A doll who shows only in the margin of a close look doesn't count as drawn there, so choosing her
  ends the look.

## What's proved, and what's only tested

### What's proved

Three gaps are shared by the proofs below:

- The proofs are about the dolls and their times. That the page draws and plays them rightly, and
  that each button makes the right change to the right doll, are only tested.
- A proof about a change says what's true once it has been made. Which changes are offered, which
  are refused and the reason that's given are only tested.
- Only the last rule says that the code never stops with an error. Elsewhere, a sum or an index that
  isn't proved safe is checked as the page runs, and so is having one to three families.

**The dolls inside add up to exactly their parent's duration.** It's proved that they start with
her, follow one another with no gap or overlap, add up to her length as fractions, and each have the
share that their girth gives them (span.stet, timeline.stet).

**No doll can contain itself.** It's proved that opening a doll, to any depth, never leads to
another of the same paint, and that dolls nest at most eight deep. That holds for every piece,
whether it was made here or came from a link or from storage (paintbox.stet).

**The hits are those that the dolls describe.** It's proved that the page works out just these hits,
at exactly these times and in the right families: each family repeats to fill the loop, each bare
doll knocks as her time begins, and nothing inside a silent doll does (rhythm.stet, timeline.stet,
score.stet). That the loop is the shortest that would do is only tested.

**Threads join only hits that truly coincide.** It's proved that all the hits on a thread have
exactly the same time as fractions, and that any two hits with the same time share just one thread
(fraction.stet, threads.stet, score.stet).

**A warning covers a whole run of fast hits.** Only one step of this is proved. Once the page knows
which gaps are too short, it finds each run of them once, from first to last and even over the
loop's end, and finds nothing else (runs.stet). Measuring the gaps, in one family or in all
together, and choosing which runs to warn of are only tested.

**A kept piece isn't deleted unasked.** It's proved that the page deletes one only after you've said
yes to a confirmation (app.stet). Among the kept pieces that a tab knows of, it's also proved that a
new one gets a higher number than the rest, and that two with the same number are noticed
(kept.stet). That it's the right piece that goes, and that no piece is lost in any other way, are
only tested.

**A change leaves the rest alone.** It's proved that a change alters only what was asked, and never
the tempo (changes.stet, rearranging.stet). Backwards and Paste have their own rules, below.

- A repainted doll keeps her girth and her silence, and an enclosed one her silence and her speed.
- Moving, twinning, taking out, grouping and ungrouping change one row of sisters, as asked. That
  it's her row is only tested.
- A paint is kept for as long as any doll wears it (paintbox.stet, piece.stet). That it's forgotten
  afterward is only tested.
- A new tempo changes no doll (piece.stet).

**Grouping and ungrouping never add, lose or move a hit.** It's proved that each family has the same
hits afterward, with exactly the same starts and lengths (grouping.stet, regrouped.stet). They may
not sound the same, since a doll who's deeper knocks higher, and the first in a row is louder. That
the girths are the smallest that would do is only tested.

**Backwards changes no hit outside her and her echoes, and twice gives back the same hits.** What's
proved is about the dolls: she and each echo become their mirror images at every depth, girths and
silences included, and every doll outside them is just as she was (backwards.stet, mirrored.stet,
renamed.stet). The two rules about hits are only tested, and so is which paints her dolls end up in.

**What's pasted holds the rhythm that was copied.** It's proved that a copy is the doll as she was.
In any piece, the pasted doll has her silence, and the same girths and silences inside at every
depth, so she has the same hits when she has the same time to fill. She brings her own girth too,
unless just one of the two dolls is outermost. No paste, made or refused, changes the copy's rhythm
(pasting.stet, pasted.stet, renamed.stet). That the page keeps the copy between presses is only
tested, and so is which paints she ends up in.

**Pasting changes no doll but the chosen one and her echoes.** It's proved that the copy stands in
each of their places, that every doll outside them has the paint, girth and silence that she had,
and that the tempo is the same (pasting.stet, renamed.stet).

**No piece has fractions too large to work with.** It's proved that working out the hits, threads
and warnings of any piece never overflows or stops with an error, unless the browser runs out of
stack or memory. Nor does comparing two times, or finding where a time falls on the stage
(bounds.stet, score.stet, fraction.stet, frame.stet).

### What's only tested

- **What's worked out from a piece** is compared with a plain model (model.tests), on generated
  pieces. That covers the loop's length, the warnings and near misses, where each bead and thread is
  drawn, and when each knock is sent to the speaker. On those pieces, each hit that has no warning
  is also loud enough to hear.
- **Rearranging and pasting** are compared with another (tree_model.tests), for the dolls that come
  out, their paints and what's refused. rearranging.tests uses generated pieces, and pasting.tests
  changes or switches them between pastes.
- **Where each doll goes** is compared with a third (place_model.tests). following.tests does that
  for generated changes and their Undo, and lens.tests checks in generated sessions that a close
  look stays with its own doll, or ends.
- **Scrolling and pinching** are tried as generated gestures in Chromium's emulated touch screen, to
  see that they change nothing (touching.tests). No test uses a real phone or a pen.
- **The sound** is listened to. test/listen.mjs plays the built page in Chromium, with its sound
  rendered to memory. It measures each knock's time, pitch, side and accent, and checks that Stop is
  followed by silence and that three families together don't clip. test/dense.mjs compares the
  densest pieces' sound with a plain account of every knock, and checks that it's quicker to make
  than to hear. The scripts in slow/ play against the clock on the wall, so they need a quiet
  machine, and `stet test` doesn't run them. No test hears a real loudspeaker.
- **A held key** mustn't stop the music. keyboard.tests holds each shortcut but Space, to see that
  its repeats don't pile up. slow/holding.mjs times held keys against single presses.
- **Work mustn't be lost.** keeping.tests and cupboard.tests try generated sessions in two tabs, and
  tabs that save at the same moment. no_room.tests tries sessions in which the storage fills and
  empties, and test/full.mjs fills a real browser's. test/crash.mjs kills the browser three seconds
  after a change.
- **A link's girths and silences** are checked to be read as they're written (notation.tests), for
  every row of bare dolls in up to six symbols, with the digits 0 to 2.
- **The rest is tested mostly by examples:** the limit of 1,500 dolls, Undo, saving and links, the
  keys, dragging, which doll is chosen next, a busy page, the bars' numbers, the shelves' names,
  drawing the dolls, and the first rhythm above.

## The code

The page is all in site/src, with each file's tests and styles beside it.

| Part | Files |
|-|-|
| The rules | fraction, span, doll, paintbox, piece, draft, changes, rearranging, grouping, renaming, backwards, pasting, timeline, threads, runs, kept |
| What the proofs go by | rhythm, bounds, regrouped, renamed, mirrored, pasted |
| What's worked out from a piece | score, hearing, notation, frame, layout, walking, following, choosing, words, hints |
| Sound | woodblock, transport, rolls, speaker, player |
| State | studio, history, editing, copying, switching, saving, link, cupboard |
| Input | dragging, touching, keyboard, pacing |
| Views | app, toolbar, slider, stage, lens, doll_art, marks, ruler, findings, bench, paint_pots, guide, kept_dialog |
| Data | palette, examples |

To follow one change through, start at editing.stet. It asks changes.stet for the new piece,
following.stet for where the dolls go, and choosing.stet for who's chosen next. Then history.stet
has studio.stet show the piece and saving.stet save it, and makes it a step to undo.

The tests' shared helpers are in helpers.tests, page_helpers.tests and sessions.tests, and the
scripts' are in test/lib. A plain model or a spec function stays apart from the code that it checks.

The page uses Stet's look, icons, dialog, menus, toasts, tooltips, shortcuts and extra/undo. It
leaves out five parts that might seem to fit:

- extra/zoomable scales a picture both ways and pans by dragging. A close look here stretches only
  time, as far as the thinnest doll needs, and a drag fattens a doll.
- extra/tree_view draws nested items as rows, but a doll's width has to show her time.
- extra/sortable orders a list by dragging, but here a drag fattens a doll, and the dolls are drawn
  to their times and not as a list.
- extra/panes would resize the workbench, which has no use for more room.
- extra/data_table sorts and filters columns, but the kept pieces are a list of titles in one order.
