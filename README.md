# Nesting Doll Rhythms

A web page for building rhythms within rhythms, with no grid. You begin with one wooden doll that
lasts a bar, and open her into smaller dolls that share her time. Up to three families play
together, on woodblocks that the page synthesizes.

It's written in Stet, whose pages are experimental, and it has only been tried in Chromium.

    stet run --watch    # serves it at http://127.0.0.1:8080
    stet test           # runs the tests, some of them in Chromium
    stet test --scripts # also listens to the built page and kills its browser, and needs node
    stet prove          # proves the claims
    stet release        # writes the site to site/dist

## Using it

Press Play, click a doll, and change her at the workbench. The **?** button lists the keys. Space
plays and stops even when a button has the focus, so press a button with Enter.

- **Open** her into two to seven dolls. That paints her. Only bare dolls knock.
- **Fatten** her, by the buttons or by dragging sideways, to give her more of her parent's time.
  Fattening an outermost doll adds a bar, and passes over any length that would need too many dolls.
- **Silence** her, and all that's inside her. She keeps her time.
- **Paint** her like another doll, and they share their insides. *Fresh paint* gives her a copy of
  her own, and bare wood closes her. A paint that no doll wears is forgotten.
- **Enclose** a family in a doll that's two or three times as long. What was there keeps its speed,
  and the families repeat until they all start together again.
- **Add a family.** The shelves are Oak, Cherry and Birch, from low to high. If you remove one,
  those below it move up and take the wood and pitch of their new shelves.
- **Look closer** stretches one doll's time across the stage, and follows her, as below.
- **Rearrange** her among her sisters, who are the other dolls in her parent, as below.
- **Copy** her, and **Paste** her in place of another doll, in this piece or another, as below.

On a touch screen, a tap chooses a doll or sets the tempo, and a sideways drag fattens her or slides
it. A touch that scrolls or pinches leaves the choice, the close look, the piece, the tempo and Undo
as they were. So does a drag that's interrupted, or that a second finger joins.

A gold thread joins hits that coincide. A blue ring is a hit with no thread that misses another
family's by under 20 ms. Hatching warns where one family's hits are under 50 ms apart, and so are
heard as a buzz. A violet band warns where the families are too fast together: a run of six moments
or more, each under 50 ms after the last, unless one family has a hit at every one. In both
warnings, a run that passes the loop's end or fills the loop is one place. The beads on the
shelves mark the true times, since the dolls stand a few pixels aside to make room for their
parents' walls.

A loop that's longer than a bar has its bars marked along the top of the stage, and numbered from 0.
Where they're crowded, only every second, fifth or tenth is, and so on.

The piece is saved in the browser, and *Copy link* shares it. A piece from a link replaces your
saved one only when you change it, or go back to it by Redo. Whenever your piece gives way to a
link, an example or a fresh start, a copy is kept at the foot of the *Examples* menu.
Undo keeps 1,000 steps, and forgets them when you leave the page or another tab saves a piece.

If there's no room for that copy, nothing is saved over your piece. The new one still opens and can
be changed, the line above the stage says that it isn't being saved, and a reload brings yours back.
So does Undo, and then yours is saved as before. Once there's room, the next change keeps yours, and
any others that have given way meanwhile, and is saved as usual.

A link that can't be read says so, and leaves your own piece on the stage. That includes one in
which a doll has more than one digit, or a digit has no doll after it.

*Name or delete your pieces*, in that menu, gives a kept piece a name of up to 40 characters, or
deletes it once you've confirmed. No number is used again, so a deleted piece stays in the browser's
storage, marked as deleted. If it's still on the stage, it's kept anew when it next gives way. If
two tabs give different pieces the same number at once, one of those takes the next number.

There's room for 1,500 dolls in a loop, nested eight deep, in 24 paints. A doll has at most nine
shares, or nine bars if she's outermost.

No hit is left out because the buzz is dense, and none is dropped while the page is busy for up to
200 ms at a stretch, drawing included. On a four-core machine with no GPU, pieces as dense as the
limits allow keep time, at over 2,500 knocks a second. But a change that takes over 250 ms to draw
drops the knocks that were due after that. Only changing the piece did so on that machine:

| Dolls | The slowest change that was measured | What's dropped |
|-|-|-|
| up to 100 | 140 ms | nothing |
| 170 to 800 | 180 to 270 ms | now and then, up to 20 ms of knocks |
| 1,200 to 1,500 | 220 to 340 ms | often, up to 90 ms of knocks |

A held key steps only as fast as the page can draw, so that it costs the music no more than single
presses do. With 300 dolls that's about ten steps a second, and with 1,500 two or three. Its steps
are heard up to 400 ms later, where a single one is heard within 250. It stops when it's let go, and
each separate press counts, however quick.

### Known limits

- A hidden tab can drop knocks after a rest of over 30 seconds.
- Backwards says "All 24 paints are in use" when it would need more than 24, even if fewer are in
  use.
- *Fresh paint* frees only one level, so deeper paints still echo.
- Deleting a kept piece frees almost no storage.
- In high contrast the paint pots are blank, and on a Russian keyboard layout keys such as S and X
  do nothing.

### A close look

It follows its doll through every change, Undo and Redo, and so does the choice through Undo and
Redo. It ends if she's gone, or if the chosen doll isn't drawn there. She's gone whenever another
piece takes the stage: an example, a kept piece, a link, a fresh start or another tab's save, and
Undo or Redo of such a switch.

These were left open, and are settled this way:

- Removing a family chooses an outermost doll, who often isn't drawn in a close look. Then the first
  doll on that shelf who is drawn is chosen, so that the look goes on. The same holds when Undo or
  Redo takes a family away.
- A doll who's given another paint, by a pot or a paste, holds other dolls, so those that she held
  are gone. *Fresh paint* keeps them.
- An enclosed doll keeps her time, and not her round's number. The rounds that the new bare dolls
  fill are gone.

### Rearranging

| Button | Key | What it does | Who's chosen |
|-|-|-|-|
| Earlier, Later | Shift ←, Shift → | Swaps her with the sister before or after her | She is |
| Start here | H | Makes her first, and sends those before her to the end, in their order | She is |
| Twin | W | Puts a copy just after her | The copy |
| Take out | X | Removes her | The next sister, or else the one before |
| Group 2 to 6 | G, for two | Puts her and the next sisters in a new doll, who's awake and in a fresh paint. One sister at least stays outside | The new doll |
| Ungroup | U | Puts her dolls in her place, all silent if she was. Other dolls of her paint stay whole | The first of them |
| Backwards | B | Reverses all that's inside her, at every depth | She is |

A doll keeps her paint and silence wherever she goes, and her girth too unless her row is grouped or
ungrouped. Then no hit moves: the row, and a new doll's, get the smallest whole girths that keep
every time exact, and nothing is rounded.

Backwards leaves a paint alone if its dolls read the same both ways, by girth, silence and paint,
and so do those inside them. Any other paint is reversed and keeps its color, unless it's also worn
elsewhere. Then it stays as it is there, and in her it gives way to one reversed copy in a fresh
paint. Her echoes count as her, and not as elsewhere.

Each change echoes wherever her parent's paint is worn, and in every round. Only Backwards is
offered for an outermost doll. A button with nothing to act on is disabled, and its key does
nothing. A change that would break a limit is refused whole, with the reason, and a row always has
two to seven dolls.

A change that leaves the piece as it was adds no step to Undo. That's so when she swaps with a
sister who's just like her, and when Backwards is pressed on a doll who reads the same both ways.

### Copying and pasting

**Copy** (C) remembers the chosen doll as she is now: her girth, her silence and all that's inside
her. It changes nothing, and says who was copied. The copy lasts until you copy another or leave the
page, through any changes, Undo, and switches to other pieces.

**Paste** (V) puts the copy in place of the chosen doll, and chooses it. It's disabled until
something is copied. Neither touches the computer's clipboard.

- She brings her girth, unless just one of the two dolls is outermost. Bars aren't shares, so then
  the girth that was there stays.
- She keeps each paint that the piece still has with the same insides, at every depth, so edits echo
  between her and the original. Each other paint gives way to one fresh paint. The copy wears those
  from then on, so pasting twice makes two dolls alike.
- A paste echoes wherever her parent's paint is worn, and in every round. A close look behaves as it
  does when she's repainted.
- It's one step to undo, or none if it changes nothing. One that would break a limit is refused
  whole, with the reason, and leaves the copy as it was too.

These were left open, and are settled this way:

- A doll can't be pasted inside a paint that she keeps, since it would contain itself. So pasting
  her inside her own unchanged original is refused, as painting is. To nest a figure in itself, copy
  her, give the original *Fresh paint*, and then paste on a doll just inside it.
- Insides are the same only if their paints are too, as for Backwards.
- A fresh paint is one that the piece doesn't have. If those run out, it's one that only the
  replaced doll wore, so a paste is refused for paint only if the result would need more than 24.
- Undo takes back a paste, but not the copy's change of paints.

## The rules, and what's proved

Three gaps are shared by the rules below:

- The proofs are about the dolls and their times. That the page draws and plays them rightly, and
  that each button makes the right change to the right doll, are only tested.
- A proof about a change says what's true once it has been made. Which changes are offered, which
  are refused and the reason that's given are only tested.
- Only the last rule says that the code never stops with an error. Elsewhere, a sum or an index that
  isn't proved safe is checked as the page runs, and so is having one to three families.

**The dolls inside add up to exactly their parent's duration.** It's proved that they start with
her, follow one another with no gap or overlap, add up to her length as fractions, and each have the
share that their girth gives them (span.stet, timeline.stet).

**No doll can contain itself.** It's proved that opening a doll, to any depth, never leads to
another of the same paint, and that dolls nest at most eight deep. That holds for every piece,
whether it was made here or came from a link or from storage (paintbox.stet).

**The hits are those that the dolls describe.** It's proved that the page works out just these hits,
at exactly these times and in the right families: each family repeats to fill the loop, each bare
doll knocks as her time begins, and nothing inside a silent doll does (rhythm.stet, timeline.stet,
score.stet). That the loop is the shortest that would do is only tested.

**Threads join only hits that truly coincide.** It's proved that all the hits on a thread have
exactly the same time as fractions, and that any two hits with the same time share just one thread
(fraction.stet, threads.stet, score.stet).

**A warning covers a whole run of fast hits.** Only one step of this is proved. Once the page knows
which gaps are too short, it finds each run of them once, from first to last and even over the
loop's end, and finds nothing else (runs.stet). Measuring the gaps, in one family or in all
together, and choosing which runs to warn of are only tested.

**A kept piece isn't deleted unasked.** It's proved that the page deletes one only after you've said
yes to a confirmation (app.stet). Among the kept pieces that a tab knows of, it's also proved that a
new one gets a higher number than the rest, and that two with the same number are noticed
(kept.stet). That it's the right piece that goes, and that no piece is lost in any other way, are
only tested.

**A change leaves the rest alone.** It's proved that a change alters only what was asked, and never
the tempo (changes.stet, rearranging.stet). Backwards and Paste have their own rules, below.

- A repainted doll keeps her girth and her silence, and an enclosed one her silence and her speed.
- Moving, twinning, taking out, grouping and ungrouping change one row of sisters, as asked. That
  it's her row is only tested.
- A paint is kept for as long as any doll wears it (paintbox.stet, piece.stet). That it's forgotten
  afterward is only tested.
- A new tempo changes no doll (piece.stet).

**Grouping and ungrouping never add, lose or move a hit.** It's proved that each family has the same
hits afterward, with exactly the same starts and lengths (grouping.stet, regrouped.stet). They may
not sound the same, since a doll who's deeper knocks higher, and the first in a row is louder. That
the girths are the smallest that would do is only tested.

**Backwards changes no hit outside her and her echoes, and twice gives back the same hits.** What's
proved is about the dolls: she and each echo become their mirror images at every depth, girths and
silences included, and every doll outside them is just as she was (backwards.stet, mirrored.stet).
The two rules about hits are only tested, and so is which paints her dolls end up in.

**What's pasted holds the rhythm that was copied.** It's proved that a copy is the doll as she was.
In any piece, the pasted doll has her silence, and the same girths and silences inside at every
depth, so she has the same hits when she has the same time to fill. She brings her own girth too,
unless just one of the two dolls is outermost. No paste, made or refused, changes the copy's rhythm
(pasting.stet, pasted.stet). That the page keeps the copy between presses is only tested, and so is
which paints she ends up in.

**Pasting changes no doll but the chosen one and her echoes.** It's proved that the copy stands in
each of their places, that every doll outside them has the paint, girth and silence that she had,
and that the tempo is the same (pasting.stet, pasted.stet).

**No piece has fractions too large to work with.** It's proved that working out the hits, threads
and warnings of any piece never overflows or stops with an error, unless the browser runs out of
stack or memory. Nor does comparing two times, or finding where a time falls on the stage
(bounds.stet, score.stet, fraction.stet, frame.stet).

### What's only tested

- **Against a plain model** (model.tests), on generated pieces: the loop's length, the warnings and
  near misses, where each bead and thread is drawn, and when each knock is sent to the speaker.
  On those pieces, each hit that has no warning is also loud enough to hear.
- **Against a plain model of rearranging** (tree_model.tests, following.tests), on generated pieces:
  the dolls that come out, their paints, what's refused, and where each doll goes.
- **Against a plain model of pasting** (tree_model.tests, pasting.tests), on generated pieces that
  are changed or switched between pastes: the dolls that come out, their paints, and what's refused.
- **That a close look stays with its own doll, or ends** (looking.tests), against a plain model of
  where each doll goes, on generated changes and generated sessions.
- **That scrolling and pinching change nothing** (touching.tests), on generated gestures in
  Chromium's emulated touch screen. No test uses a real phone or a pen.
- **By listening.** test/listen.mjs plays the built page in Chromium, with its sound rendered to
  memory. It measures each knock's time, pitch, side and accent, and checks that Stop is followed by
  silence and that three families together don't clip. test/dense.mjs compares the densest pieces'
  sound with a plain account of every knock, and checks that it's quicker to make than to hear. The
  scripts in slow/ play against the clock on the wall, so they need a quiet machine, and the gate
  doesn't run them. No test hears a real loudspeaker.
- **That a held key doesn't stop the music.** keyboard.tests holds each shortcut but Space, to see
  that its repeats don't pile up. slow/holding.mjs times held keys against single presses.
- **That work isn't lost.** keeping.tests and cupboard.tests try generated sessions in two tabs,
  and tabs that save at the same moment. no_room.tests tries sessions in which the storage fills and
  empties, and test/full.mjs fills a real browser's. test/crash.mjs kills the browser three seconds
  after a change.
- **That a link's girths and silences are read as they're written** (notation.tests), for every row
  of bare dolls in up to six symbols, with the digits 0 to 2.
- **Mostly by examples:** the limit of 1,500 dolls, Undo, saving and links, the keys, dragging,
  which doll is chosen next, a busy page, the bars' numbers, the shelves' names, and drawing the
  dolls.

## The code

The page is all in site/src, with each file's tests and styles beside it.

| Part | Files |
|-|-|
| The rules | fraction, span, doll, paintbox, piece, draft, changes, rearranging, grouping, backwards, pasting, timeline, threads, runs, kept |
| What the proofs go by | rhythm, bounds, regrouped, mirrored, pasted |
| What's worked out from a piece | score, hearing, notation, frame, layout, walking, following, words, hints |
| Sound | woodblock, transport, rolls, speaker, player |
| State and input | studio, cupboard, dragging, touching, keyboard, lens |
| Views | app, toolbar, stage, doll_art, marks, ruler, findings, bench, paint_pots, guide, tidying |
| Data | palette, examples |

The page uses Stet's look, icons, dialog, menus, toasts, tooltips, shortcuts and extra/undo. It
leaves out five parts that might seem to fit:

- extra/zoomable scales a picture both ways and pans by dragging. A close look here stretches only
  time, as far as the thinnest doll needs, and a drag fattens a doll.
- extra/tree_view draws nested items as rows, but a doll's width has to show her time.
- extra/sortable orders a list by dragging, but here a drag fattens a doll, and the dolls are drawn
  to their times and not as a list.
- extra/panes would resize the workbench, which has no use for more room.
- extra/data_table sorts and filters columns, but the kept pieces are a list of titles in one order.
