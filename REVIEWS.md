# Reviews

## 2027-01-08, at 594bcd6

I tried the built page in headless Chromium, with real key presses and mouse events:

- Twelve random sessions at the workbench, with some 2,100 changes. Paste, Backwards, grouping, Undo,
  Redo, the beads and the count of threads all agreed with a model that I wrote apart from the page.
- Two tabs, a frozen tab, Back, a killed browser followed by a link, full storage and garbled links.
- The keys with a menu or a dialog open, a drag that's canceled or leaves the stage, 1,202 dolls, a
  loop of 504 bars, a screen of 320 px, and every doll of Son clave at 1366 by 768.
- Playing for 170 seconds in a hidden tab.

No proved rule failed. I didn't try a real phone, a loudspeaker or another browser. Pieces are given
as their links' text, which goes after `?piece=`.

### Bugs

**1. A hidden tab drops nearly every knock after a rest of over 30 seconds.** Open
`4000_9A_A.B8-o_B.oooo`, which has four knocks in every 36 seconds. Press Play, and bring another tab
to the front for 170 seconds.

- It should play 20 knocks. README.md says that every hit is played, and the page is neither busy
  nor being changed.
- It sent the first four to Web Audio and no more, though the audio clock ran on.
- Likewise `8000_5A_A.B4-o_B.ooooooo` played 9 of its 35 knocks, and `8000_5o` played 1 of 5. With
  its tab in front, `8000_5o` played all 5. A hidden tab dropped nothing with rests of up to 16 seconds.

**2. A close look jumps to another doll, where it should follow her or end.** README.md says that it
"follows her when she moves" and "ends if she's gone".

| Steps | It should show | It showed |
|-|-|-|
| In Son clave, look closer at Cherry 2. Pick *Three against two* from Examples | The whole loop, since she's gone | "From 1/3 to 2/3", so the example opens with its only thread out of view |
| In `2400_ABC_A.oooo_B.ooo_C.oo`, look closer at Cherry 1. Choose Oak 1, and press *Remove Oak* | Her time, "From 0 to 1/3", or the whole loop | "From 0 to 1/2", which is the doll who was Birch 1 |
| In `2400_A_A.Boo_B.oo`, press *Twice as long*, look closer at Oak 1.2, and press Undo | Her time, "From 1/3 to 2/3", as she's now Oak 2 | "From 1/6 to 1/3", which is another doll, and that doll is chosen |

**3. Backwards gives a false reason when it would need too many paints.** Open this piece, which has
21 paints, and press Backwards on Oak:

    2400_AAE_A.2BCD_B.2oo_C.3oo_D.4oo_E.FGHIJKL_F.MNOPQRS_G.TU_H.oo_I.oo_J.oo_K.oo_L.oo_M.oo_N.oo_O.oo_P.oo_Q.oo_R.oo_S.oo_T.oo_U.oo

- It's right to refuse, since the result would have 25. README.md promises the reason, which is that
  it would need more than 24 paints, as Paste says in the same plight.
- It said "All 24 paints are in use", beside a workbench that shows 21.

### For the owner to decide

I saw each of these. They look deliberate, or could be wanted, but each could hurt someone.

- **With full storage, a fresh start loses the saved piece.** The page says "This browser couldn't
  save that", and then saves the one doll over the piece that it couldn't keep. After a reload, that
  piece is gone. Should it refuse to switch?
- **Redo doesn't keep a deleted piece anew.** Open the doll into seven, pick Son clave, Undo, delete
  the kept copy, Redo and reload. The seven are gone. They were deleted on purpose, but README.md says
  that a piece that's still on the stage is kept anew when it next gives way.
- **Any change in another tab empties Undo here.** I closed Oak, which drops all that's inside her,
  and silenced her in a second tab. Then nothing could bring her insides back.
- **A deleted piece can still be read in the browser's storage.** Only its name is erased, and the
  confirmation doesn't say so.
- **A doll can't be pasted inside her own unchanged original,** as the last ticket's note asked you to
  check. README.md's way round works. The refusal also reaches an unrelated piece whose paint happens
  to match: copy Oak in *Three against two*, start again, open her into two, and paste on Oak 1. That
  says "No doll can contain itself".
- **Fresh paint frees only one level.** In `2400_A_A.BB_B.Co_C.oo`, give Oak 1 Fresh paint and open
  Oak 1.1 into three. Oak 2.1 changes too, though the button's tip says that she has a copy of her
  insides "to change by itself".
- **Changing a large piece while it plays can drop knocks,** as README.md says. slow/editing.mjs left
  the speaker waiting for up to 270 ms at 1,494 dolls, where 250 is safe.

## 2027-01-08, a second review, at a00e5c4

The code is as it was for the review above, so its bugs are still open. I looked where it didn't, in
headless Chromium:

- Touch, on emulated phones: taps, swipes, drags and pinches.
- The sound that leaves the limiter: rates from 8 to 192 kHz, long rests, and the peaks of dense
  pieces. Also 101 quick presses of Space, and held keys, Help and resizing while it plays.
- Over 100 generated pieces, some with fractions past 2^53. Their threads, rings, both warnings, the
  workbench's times and the beads in a close look all agreed with an exact model of my own.
- Some 5,500 random keys and mouse events, sent in bursts, and 1,000 steps of Undo.
- Kept pieces: 300 of them, odd names, and a browser that's killed after naming and deleting.
- Blocked storage, a site in a subfolder, other keyboard layouts and high contrast.

No proved rule failed. I didn't try a real phone, a loudspeaker or another browser either.

### Bugs

**1. On a phone, scrolling to the workbench chooses another doll, and she's the one who's changed.**
On a touch screen of 390 by 664, open Son clave and tap Oak 1.2. The workbench is below the screen,
so swipe up to reach it, with the finger starting on Birch 3. Press *Take out*.

- It should take out Oak 1.2, since a swipe that only scrolls isn't a choice. The tickets ask for
  buttons that work on a phone.
- It took out Birch 3, and saved `2200_ACE_A.BB_B.3-o3o2o_C.DDDD_D.2ooo_E.3o3o2o4o`. The workbench
  did read "Birch 3" by then, and Undo is there for someone who notices.
- Likewise, I copied Oak 1.2, tapped Oak 1.3, swiped from Birch's outermost doll and pressed *Paste*.
  All of Birch became one bare doll. A pinch to zoom changes the choice too.
- It's easy to do, since dolls cover 40% of that screen's lower half. It was the same at 360 by 640,
  390 by 844 and 412 by 780.

**2. Holding Undo or Redo stops the music for seconds.** Open `2400_AAA_A.BBBB_B.CCCC_C.ooooo`, which
has 303 dolls. Choose Birch, and press S 60 times. Press Play, and hold Ctrl Z for two seconds, at 30
repeats a second.

- Oak and Cherry don't change, so they should play on. For 170 to 800 dolls, README.md gives the
  measured limit as "now and then, up to 20 ms of knocks", and a ticket asked for that limit.
- Every family fell silent for 1.8 to 3.5 seconds at a stretch, in eight tries of eight, half of them
  with Redo. With only 20 steps it was 0.7 to 1.1 seconds. Single presses dropped nothing.

| Piece | Dolls | README.md says | The longest silence in each try |
|-|-|-|-|
| `500_AAA_A.BBBB_B.ooooooo` | 99 | nothing | 36 to 147 ms, in three tries of five |
| `2400_AAA_A.BBBBBBB_B.ooooooo` | 171 | up to 20 ms | 0.8 to 1.4 s |
| `2400_AAA_A.BBBBBBB_B.CCCCCCC_C.ooooooo` | 1,200 | up to 90 ms | 4.0 to 5.1 s |

**3. A link with a girth of two digits opens as another rhythm, with no warning.** Open
`2400_A_A.12o4o`. Only a link that's written by hand has this.

- It should say "That link's rhythm can't be read", as it does for `2400_A_A.10o4o`, since a doll has
  at most nine shares.
- It opened with Oak 1 at "2 of 6 shares", so 3 to 1 is played as 1 to 2. Likewise `2400_16o` opened
  as 6 bars.

### For the owner to decide

- **A swipe that starts on the tempo's slider changes the tempo,** though it's meant to scroll. Son
  clave went from 2.2 to 5.6 s a bar, and was saved. That's how Chromium's sliders behave.
- **Clicking a doll at the edge of a close look ends it, though she's drawn there.** In Son clave,
  look closer at Birch 2 and click Cherry 2.2, who stands whole in the right margin.
- **In high contrast, the paint pots are all blank,** except the one that she wears. Only their tips
  tell them apart.
- **S and X do nothing on a Russian keyboard layout.** Ctrl Z works there, and so do AZERTY's digits
  and a letter with Caps Lock on.
