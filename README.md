# Listing Outline

A page for the editors of a Korean online mall. Paste a seller's long product description, and it
recovers the nesting from the digits, Korean letters, circled numbers and stars. Then fold it to suit
a phone, and copy it out numbered one way. It has no server, and keeps your work in the browser.

It's written in Stet, whose pages are experimental. It has been tried only in Chromium.

    stet run --watch    # serves it at http://127.0.0.1:8080
    stet test           # needs Node 22.15 or later, and Chromium
    stet prove
    stet release        # writes the site to site/dist

## What the owner has decided

- Only one description is kept, and there's no recent list. An open tab keeps its own, but once it's
  closed, only the one that was changed last is left. "New description" counts as a change, and Undo
  doesn't outlast a reload. A click or a key that leaves the description as it was doesn't count.
- A peer that accepted an offer counts as set by hand, so a second correction isn't offered to it.
- Mentions such as "see ②" aren't rewritten, and the page's labels stay in English.

## Using it

1. **Correct.** Choose a line to see why it's at its depth, and press ← or → to change that. The page
   offers the same correction for the line's peers, and Enter accepts. Skipped numbers are drawn
   where they'd have been, and one that's buried in the middle of another line can be split out.
   "To check" lists those, then any marker that may be the front of a figure, and leads to each line.
   If a line's marker was left in, as in `-500ml` or `1-1 소재`, "Make item" (M) takes it off.
2. **Arrange.** Star what a shopper mustn't miss (E), fold the rest (Space), and move sections by
   dragging their cards or with Alt and an arrow. Each starred fact says how many screens precede it.
   If the headings alone are too long, "More from here" (R) puts the rest behind 더보기.
3. **Copy.** Choose one of three numbering schemes, and copy plain text, or HTML that keeps the folds.

Ctrl+Z undoes any change to the description. "Edit text" changes the seller's text and keeps your work.
In its field, Tab indents, and Escape and then Tab goes on to the buttons.

### Labels

A label is POINT, STEP, TIP, Q or 포인트, in any case, and then a count, as in `POINT 1.`, `Step 02`,
`TIP3:` or `Q4)`. It may be alone on its line. A figure, as in `포인트 1.5배` or `TIP 2 cm`, makes no label.

- Labels are markers only where two or more with the same word count up from 1.
- A label keeps its word and its form, and is its line's number in every scheme. Only its count is
  rewritten, from 1 among the siblings with that word.
- Other siblings count without it. In the decimal scheme, though, it takes a number for its children.

### Make item

"Make item" says that a line's opening is a marker, and the dock says beforehand what would come off.
It's possible on just these, and never where it would take digits from a figure with a unit:

- A bullet that was left in before a figure, or for being alone: `-500ml`, `- 30도`, `ㄴ 본체`.
- A number that was left in and has a space after it: `7. 배송`, `１. 안내`, `1-1 소재`.
- A label that wasn't read as one.
- A line that's listed as a possible figure. Nothing more comes off that.

The outline is then worked out as if the page had read that marker itself, and the line isn't listed as
a possible figure or an old number. Choosing the command again takes it back. "Make item" and "Keep
marker" each cancel the other.

The page then offers the same for the other lines with that bullet, or with a number or label written
the same way. You can leave any of them out. It never offers a dash before a temperature, or a line on
which you chose "Keep marker".

Your choices outlast a reload. Edit text keeps one while the line's marker and the word or figure after
it are unchanged, and otherwise drops it.

### More from here

"More from here" puts a cut just above a line at level 1, other than the first, and folds the rest of
the description away. There's one cut at most. Choosing the command on another line moves it, and on its
own line removes it. Each is one step of Undo.

- On the phone, a row says `더보기` and how many lines are behind it, and clicking that removes the cut.
  The count of screens goes by what's shown, and "was" has no cut.
- In the copied HTML, those lines are in a closed fold headed `더보기`, as they'd be with no cut, their own
  folds included. The copied text doesn't change.
- Correct and Arrange show where the cut is, and still list what comes after it.
- The cut belongs to its line. It moves with it, and outlasts a reload and Edit text as a fold does. It
  has no effect while that line is first or deeper than level 1, but can still be removed there.
- "Fold all", "Fold level 2" and "Open all" leave it alone.

**An essential section shows through the cut,** with the headings above it, as it does through any fold.
No line moves for that, so the lines before it and those after it each get a `더보기` of their own. To have
just one, move the starred section above the cut.

### Deleting sections

Deleting whole sections by Edit text leaves every other line at its level, under the same heading, with
its words and marks, also after a reload. A section is a line and all that's under it in your outline.

The page might read the shorter text another way, as it would a `POINT 2.` with no `POINT 1.`. Such a line
is *held*: a marker that came off still comes off and is renumbered, and one that stayed in still stays.
A held line isn't a made item, so it can still be listed as a possible figure. You can delete, renumber
and reword in one edit. The deletions are made first.

### Renaming and moving

Take a line whose words are unchanged, and are on no other line in either text. If it has nothing under
it before the edit, or nothing after it, it's the same line wherever it has gone. It's never a renamed
heading, and it keeps its own marks and gets no other line's. That holds whether or not you renumber it,
and whatever else you change in the same edit. If the edit only moves one line, and perhaps renumbers,
every line with words of its own keeps its marks, whatever is under it.

Apart from that, a heading that's rewritten in its place, over the same lines, is the same section,
whatever its new words. A section that's moved in the text takes its marks along, even if it's renamed
too. Some edits can't be settled, so these warnings stay until they're dismissed:

- If a line that was in an essential section is still there and no longer in one, a warning quotes the
  first such line. That includes a note that's left under another line when a starred one moves away.
- If a star may have changed sections, a warning quotes the line that now has it. That's so if it's under
  another heading and other lines came or went there, as when two prices are raised. So it is if a
  starred heading now has only another's lines, or if a renaming can be read as a move too.

## The rules that it keeps

The proofs are about the functions that read, change and write a description. Three things that many of
the rules lean on are only tested. Limits, below, has cases in which the first two go wrong.

- **What counts as a marker.** Apart from the forms that are proved below, a number or a symbol that means
  something can be taken for one, as the `⑩` of `⑩kg` is.
- **Which new line is which old one after Edit text.** The proofs say that your marks follow this
  matching, and not that it's right. A wrong match can move a fixed depth or the cut to another line with
  no warning, so check them after you change several figures. Stars have warnings.
- **The page around those functions:** the buttons, the keys, what's drawn, Undo and the browser's storage.

**A marker that the page would leave in comes off only where you say so, or came off before a deletion.**

- Proved: Every line is read just as the page reads it by itself, unless it's been made an item or is
  held. No command in the dock changes which are held. So making one item never takes another line's
  marker off.
- Proved: After Edit text, a line's marker is held off only if the line that it's matched with had its
  marker off, or was held so. Saved work opens with the same holds.
- Proved: The only command that makes a line an item is "Make item" on that very line.
- Proved: Accepting its offer makes items of just the offered lines that you didn't leave out. The offer
  has no line whose marker you kept, and no dash before a whole number and `℃`, `℉`, `°` or `도`, except
  in `도어`.
- Proved: Making an item, taking that back or accepting the offer keeps the order, fixed depths, stars
  and folds.
- Proved: Saved work opens with the same items. After Edit text, an item passes to the first line that's
  matched with it, if that has the same marker and opening word. No other line becomes one.
- Only tested: Where the command is possible, that "Keep marker" cancels it, which other lines are
  offered, and how the lines then nest. Also where an opening word or figure ends, and that only a
  deletion starts a hold.

**Deleting whole sections changes no other line's words, level or marks.** This is only tested, on drawn
outlines and corrections, through a second deletion and a reload.

**Moving one line leaves each star, fixed depth, kept marker and the cut with its own words,** where no
other line has them. This is only tested, by moving each line of a drawn listing to each place. So is the
rule for a line with nothing under it, on drawn corrections and edits.

**A click or a key that changes nothing never changes which description a new tab opens.** This is only
tested, with each command's key, the folding buttons, Undo and Redo.

**Every word apart from list markers survives unchanged.**

- Proved: Every character that can be seen is read, in order. Only white space, zero-width spaces and
  byte order marks are trimmed off.
- Proved: A line then loses only what's taken for its leading marker, and the spacing after that. The
  lines around it can make that marker stay in, but can't make more come off.
- Proved: Each line is in the outline exactly once, whatever is done to it.
- Proved: The copied text and the copied HTML have each line's remaining words once, in the outline's
  order, with nothing added but its new marker, spacing and tags. In the HTML the words are escaped, and
  a cut adds `더보기`.
- Proved: A line that's known to have a label is renumbered with that label's word, as the seller spelled
  it. That every label which came off is known as one is only tested.
- Proved: The page by itself takes nothing off a line that opens with two stars, full or empty, as in
  `★☆☆☆☆`. Nor off one that opens with `다` after a line that ends in `습니`, `합니`, `됩니`, `입니` or `립니`.
- Only tested: That other look-alikes stay, such as `ㄴ 자형`, `★ 4.5점`, `①번을`, `ⓒ 2027` and
  `■ 얇음 □ 보통` on one line, and that real markers do come off. Also the words in the phone's rows, and
  splitting a line.

**A measurement at the start of a line is never removed.**

- Proved: The page by itself takes nothing off a line that opens with a figure, as in `1.5kg`, `1.5 리터`,
  `-18℃` and `2-3인용`. A figure here is a run of the digits 0 to 9 and `. , - + *` that ends on a digit,
  and isn't followed by `)` or drawn as a keycap such as `1️⃣`.
- Proved: Nor off one that opens with `-`, a space, a whole number and `℃`, `℉`, `°` or `도`, as in
  `- 18도에서`. The exception is `도어`, a door.
- Only tested: Other forms that look like markers, such as `(500) ml`, `(1)년`, `1️⃣0️⃣0️⃣%`,
  `- 18±2℃`, `1. 5L`, a size such as `(95)`, and dates. Also the sizes and amounts in
  brackets that count up, such as `(26)` and `(27)`, or `(1) 리터` and `(2) 리터`, and area codes.

Your choices narrow that rule. A line that you make an item can lose the dash of `-500ml` or `-18℃`,
or a number with no unit, such as the `2.1` of `2.1 준비물`. It never loses a digit of a figure whose unit
the page knows. Before a unit that it doesn't know, as in `2.5 돈`, the number does come off.

- Proved: When "Make item" looks for a marker that was left in, it never picks a number that touches what
  comes next, as in `2-3일`, unless that's a label. Nor does it pick bare digits before a space and mm, cm,
  m, g, kg, ml, %, ℃, 리터, 그램 or 미터, where that unit has a space or the line's end after it.
- Only tested: That the command is refused if it finds no marker. Also the other units in units.stet, a
  unit that runs on as in `리터짜리`, ranges such as `1.5 ~ 2 kg`, and `(500) ml` and `1. 5L`.

A line that reads both ways, such as `- 2.00 디옵터` or `2. 5L` under item 1, is taken as an item, so
the editor is told instead.

- Proved: If a dash (`-` or `–`), or digits and a dot, came off before a digit from 0 to 9, "To check"
  lists that line as a possible figure, until you settle it by "Make item" or "Keep marker". This leaves
  out a figure that opens with a point or a currency: `- .75` and `- ₩3,000` lose the dash with no entry.
- Only tested: That the same goes for `1-1. 5kg` and for wide digits, and that a two-part number such
  as `3.1.` is listed if it's the only item of its list. Also that no other line is listed so, that
  these entries come last, that either command removes one, and that the Copy step counts them.

**Listing a line changes none of its words, its depth or its marks.** The checks are given the outline
only to read, which the compiler enforces. That going to an entry changes nothing is only tested.

**Depths set by hand stay fixed.**

- Proved: Indent and Outdent fix a line's depth. No command changes a fixed depth but Indent, Outdent
  or Fix depth on that very line. Nor does dragging a section, Fold all, or accepting an offer for
  peers.
- Proved: Saved work opens with the same order, fixed depths, stars, folds and kept markers.
- Proved: After Edit text, each line has the fixed depth, star, fold and kept marker of the line that it's
  matched with, and a line with no match has none. A line also gains the star of one that's found to be
  joined onto it. If a line is split, its later pieces have no kept marker, and only those in its own
  style have its fixed depth.
- Only tested: The order of the lines after Edit text, finding the joined ones, and the warning about
  lost marks.

**An essential section is never hidden inside a folded parent.**

- Proved: The lines that are shown include all of every essential section and each heading above it.
  A fold hides everything else under it, and nothing else is hidden, except by the cut.
- Proved: The HTML tucks exactly the hidden lines into its folds, so never an essential one. Nor is an
  essential line, or a heading above one, ever behind `더보기`. Each of them has a row on the phone.
- Proved: Essential puts a line's star on or takes it off, and no other command in the dock takes one off.
  Edit text can lose or move one.
- Proved: After Edit text, a line that's in no essential section is found for the warning, if it's matched
  with one that was in one and has the same words. No line that's still in one is found.
- Only tested: That the warning is then shown, and that it also finds a line that was reworded or joined
  onto another. Also that a renamed heading keeps its marks, and the warning that a star may have moved.
- Only tested: That a move takes all of a section along, that the outline goes by the shown lines, and
  that the phone leaves the hidden ones out. Also the warning about a new line beside a starred one
  that was reworded. The HTML is read back with a tokenizer, and hasn't been tried in a mall's own
  pages.

**A cut only folds the rest away.**

- Proved: The HTML has the same lines, order and folds as with no cut, and gains only closed `더보기` folds.
  With no cut, or one whose line is first or deeper than level 1, it gains nothing.
- Proved: No line above the cut is behind `더보기`. Every line that would show after the cut is, apart from
  essential lines and the headings above them. No `더보기` is empty, or straight after another.
- Proved: "More from here" puts the one cut on a line at level 1 that isn't first, or takes it off its own
  line, and changes no line's words, order, depth or marks. No other command changes which line has it,
  nor does dragging a section or a folding button.
- Proved: Saved work opens with the same cut. After Edit text, the cut is on the first line that's
  matched with its old one. If no line is, the cut is gone, and there's no warning.
- Only tested: That the numbers and the copied text are the same as with no cut. Also the phone's
  `더보기` row and its count, that the phone leaves out what's behind it, and the mark in Correct and Arrange.

**The new numbers are consistent.**

- Proved: Each list counts from 1, and no count is skipped or repeated, except that in the decimal
  scheme a missing parent or a label takes a number. In the other schemes a label takes none. A decimal
  number has a part for each level, none of which is 0, and no two lines have the same one.
- Proved: Sibling labels with the same word count 1, 2, 3 and so on.
- Only tested: Which lines get a number, which labels have the same word, and how a label and the other
  two schemes write a count.

**An old number that stays in the text is listed.** This is only tested. "To check" has a line that
still opens with a number and then a word, as `7. 배송` does after item 2, if some list is numbered in
that style and you haven't settled it. It also has a list's last item with the next number in its
middle after a space, as in `① 흰색 ② 검정`, and offers to split that out. The Copy step counts both.

The inferred depths, the peers, the skipped numbers and the counts of screens are only tested.

Two things are checked as the page runs: that saved or carried lines have each of the seller's lines
exactly once, and that what's taken off a line is its marker and then spacing.

`slow/plant_mistakes.py` puts each mistake of slow/mistakes.txt into a copy of the project, and expects
a test or a proof to fail. It takes a few minutes, so run it after changing the tests.

## What it decides

- When in doubt, a possible marker stays in the text. So `1.1 개요` keeps its `1.1`, which could be a
  measurement, though `1.1. 개요` inside item 1 is numbering. For a marker that was taken off by
  mistake, there's "Keep marker".
- A marker that touches a sign stays, as in `①-1` or `1️⃣+1️⃣`. So does a box or a circle that has
  another in its line. A number in brackets that touches its words, as in `(1)소재`, is a marker only
  if a list is counting through it.
- A run of numbers written as `(26)` or `26)` stays if reaching its first would skip more than three
  counts, both from 1 and from the list before it. So does a run in which every number has the same known
  unit after it, as a word of its own. "Make item" treats them as any number that was left in, so it
  works on `(26) 허리` and is refused on `(1) 리터`.
- An area code written as `(02)` or `02)` stays, even after an item 1, if a local number follows it. That's
  three or four digits, a dash, a dot or a space, and then four digits. So does one such as `(031)` or `010)`.
- Labels may skip three counts in a row, as any list may, so `Q10 함유` isn't counted after `Q2.`. A 1
  that nothing counts up from stays in the text, even if its word has a list elsewhere. Such labels are
  listed as old numbers. A count that touches a word, as in `포인트 2배`, makes no label.
- "Make item" also works on a bare number such as `01 소재`, and on `7. 3일 배송`. It doesn't on `1. 5L`,
  where one or two digits and a measure may be the rest of a decimal, nor on `1-2 세트 구성`, where the
  word may be a unit.
- "Written the same way" goes by the numerals, their width, the padding and the punctuation, and by a
  label's exact spelling. For nesting, though, `２.` joins a list of `1.`, and `1.2` one of `1.1.`.
- The offer of items stays with the line that it came from, until it's answered or that line's depth is
  corrected. While it shows, no offer of depths does.
- Making an item moves no line. So a line that you had moved stays there, under whatever is now above it.
  The same goes for the labels in work that was saved before they were read.
- `ㄴ` and `ㅇ` are bullets only if they open more than one line. After a line that ends on a Korean
  letter, `나.` or `다.` is a marker only if a list is counting to it.
- `2. 5L` is an item if a list counts to or from 2, unless the list has another 2 beside it or goes on
  without it. A dash and a space before a figure are a bullet, unless the figure is a temperature.
- Whether `3.1.` or `3-1.` is alone in its list goes by the seller's text, so correcting a depth neither
  adds nor removes its entry. A line whose marker is kept is no longer an item of any list.
- "Keep marker" also works on a line that's listed for keeping its number, and says that it's meant to.
- After Edit text, a repeated line is known by its heading, and then by its neighbors. Lines that
  nothing tells apart are matched in order. The text says which heading a line is under, unless you
  had put it under another. A line that's new or moved follows its sibling in the text, and the rest
  keep your order.
- A starred line that's joined onto another, with its words unchanged, passes its star on. A heading
  isn't joined onto one that has none of its lines. If a star
  or a fixed depth goes with a line that's deleted or can't be recognized, a warning says so. The
  pieces of a split line all have its star if their words are unchanged, and those in its own style have
  its fixed depth.
- No star is guessed at. If an edit changes a starred line's words, and adds an unstarred line directly
  above or below it in the text, a warning quotes the new line. A new marker alone isn't a change, and
  a line that replaces one quite unlike it counts as added, unless it heads the same lines. Both warnings stay until they're dismissed.
- Text that's being typed outlasts a reload. Escape closes Edit text only if nothing has been changed.
- A fold is allowed over an essential section, which shows through it. An essential section can't
  itself be folded.
- In Arrange, a card behind the cut takes no room on the phone, so it gives no count of screens. A cut
  whose line is deeper than level 1 is marked only where that line is listed.
- A section moves only among its siblings, so no move changes a depth. If a fixed line's parent is
  outdented, the line stays where it is and is listed as having no parent. The decimal scheme numbers
  it as if the parent were there, so it's `3.1.1.` and the next item under `3.` is `3.2.`
- Screens are an estimate for 16-pixel text with no pictures, from a table of letter widths. The
  preview draws the very rows that are counted. "Was" is the same text before any correction, move,
  fold or cut.

## Limits

These can be read both ways too, and lose their marker with no entry under "To check":

- A wrapped `다.` that a list expects, unless the line above ends in a verb stem that the page knows.
- A bullet that's being talked about, as `▶ 버튼` may name a button.
- Dates that make a list, as `3.1.` and `3.2.` do under item 3, and a lone number in three parts.
- A label before a figure, as in `포인트 1. 5배`, if a list counts through it. Its count may be rewritten.

These keep their old number, with no entry:

- A number that may be a figure, as in `1.5kg`, `1.1 개요` and `7. 3일 배송`, or that touches a sign, as in
  `7.#태그`.
- A number in a style that no list has, such as `(95)` where there's no `(1)`.
- A number in the middle of a line with no space before it, or one that its list isn't waiting for.
- A `다.` after a verb stem that the page knows, which is taken for the end of that sentence.
- A number in the middle of a line, if only "Make item" reads its style.

Units are known from the lists in units.stet. Before any other unit and a space, as in `2.5 돈`, "Make
item" is possible and the number is offered, so read the offer. A made item that's both moved and
reworded in one edit isn't recognized, and its marker stays in again.

### The edges of the rules

- **Runs.** Only `(26)` and `26)` are looked at, so sizes written `26.`, `[26]` or `（26）` still come off if
  they count up. So do sizes within reach of 1 or of the list before them, as `(3)` and `(4)` are.
- **Amounts.** It takes two different ones, so a lone `2) 리터` comes off. So does a run with mixed or
  unknown units, with another item in it, or with a unit that runs on, as in `리터짜리`. `In`, `Set` and
  `A` are taken for words. A real list such as `(1) 개 사료` and `(2) 개 간식` stays in, and "Make item" is
  refused there as before any unit, so give it other markers in Edit text.
- **Area codes.** One can be lost if it's written `02.`, `[02]`, `（02）` or `(2)`, or if the local number has
  another form, as `1234567` does. The real second item of a padded list stays in if it opens with one.
- **Deleting.** Deleting a heading and leaving its lines isn't deleting a whole section, so the text is
  read afresh. Among lines that are just alike, the later ones are taken to be the ones deleted. A line
  that's added beside a held one isn't held, so `POINT 3.` needs "Make item" after a held `POINT 2.`. A
  hold ends if its line gets another style or a higher count, or is reworded to open with a unit. One that
  keeps a number in ends if the word after that changes. The deleted numbers are listed as skipped.
- **Moving.** "Under it" goes by your outline, with its fixed depths, and a note counts. So two lines that
  each have a note, before and after, are headings that trade words, unless the edit only moves one line.
  A moved line keeps its indent and its kind of marker, so `1. A|① B` made `1. B|① A` is such a trade.
  Two that change places side by side in one list were moved, even if you had put one under the other.
  A line that's repeated, or reworded at all, isn't covered, and may get the marks of the heading whose
  place it takes. A label that's alone counts as repeated, and passes its star to a line that it's joined
  onto. A marker that stayed in or was kept tells a line from others with its words, until it's changed.
  A figure that's raised to another line's counts as that line.
- **Renaming.** If the lines under a heading change too, it goes by its words first. So do sections with
  the very same lines, and a numbered item that you made a heading by hand, if the edit only reorders
  lines. Headings that trade words over different lines were renamed, so each star stays in its place. But
  one that's given the words of a line with nothing under it is that line, unless the words are repeated.
- **The warnings.** A line that's both moved and reworded counts as deleted, and isn't quoted. A line that
  has an old one's very words counts as that line. There's no warning for the cut or "Keep marker", which
  can vanish if their line isn't recognized, nor for a fixed depth that goes to the wrong line.
- **Tabs.** Any real change in an old tab still replaces the latest work, even if it's then undone.

### What the reviews found, and remains

REVIEWS.md has the inputs. These change or lose something that the seller wrote:

- A dash comes off a figure that opens with a point, as in `- .75 디옵터`, with no entry.
- A circled or keycap figure comes off its unit, as in `①년`, `⑩kg`, `⑲세` and `5️⃣ 만원`.
- `ⓒ 2027` loses its sign after a list of ⓐ and ⓑ, and a name loses its `㈔`.
- Signs that carry meaning become numbers: `☑` and `□` on lines of their own, `○` beside `×`, and a
  footnote's `*`. So do letters that are names, as vitamins `A.` and `B.` are.
- A model's name such as `Q3` is renumbered after a list of questions. Steps that count on across headings
  start over. Questions are renumbered when they're moved, and their answers `A1.` and `A2.` aren't.

"To check" misses these:

- Skipped numbers, if the section before stops one short of them, as `1-2.` does before `2-3.`. Also a
  missing `2.` before `2-1.`, and a list's first item in the middle of its heading.
- A number that stays in before what looks like a particle, as in `②만 14세`.

These concern your marks and the keys:

- Raising two prices so that one becomes the other moves a star or a fixed depth to the other line. Only
  the star gets a warning.
- A suggested fact can star the wrong line, such as a note about allergies and not the allergens.
- Correcting a depth, or accepting an offer of depths, can take a line out of an essential section with no
  warning.
- The HTML drops a fold that's inside another. A star after the cut can give more than one 더보기.
- The cut can't be set in Arrange, and E and R work only in Correct.
- Ctrl+Z does nothing straight after "New description", though the Undo button works.

## The code

Everything is in site/src. The rules have no vars or views:

- **Reading:** spacing, numerals, phrases, measurements, units, labeling and markers, then sequences,
  openings and entries, then clues, nesting and runs.
- **Changing:** outline and lines, with commands, items, peers, folding, matching, moving, renaming,
  deleting, placing and revising.
- **Reporting:** checks, doubts, losses, topics, sections, wrapping, phone, numbering, export and wording.

The state is in desk, settings and saving. The other files are views, each with its own style sheet.

It uses Stet's look, sortable, undo, code field, tabs, dialog, toasts, tooltips, shortcuts and icons.
It leaves extra/tree_view, whose closed branch hides all of its children, where an essential one has
to show through. That tree also can't draw a line that's two levels below its parent. It leaves
extra/panes, since the phone's width is fixed and the columns have to stack on a narrow window.
The offer of items is a list of checkboxes. It leaves MultiSelect, which hides its options until it's
opened, and extra/data_table, since the offer has no columns to sort or filter.
