# Listing Outline

This page is for the editors of a Korean online mall. Sellers send long product descriptions in which
digits, Korean letters, circled numbers and stars all mark different levels. You paste one, and the page
works out its nesting. You can then correct it, fold it to suit a phone, and copy it out numbered one way.

The page has no server, and keeps your work in the browser. It's written in Stet, whose pages are
experimental, and it has been tried only in Chromium. To start it, run `stet run --watch` and open
http://127.0.0.1:8080.

## How to use it

Paste this description, and choose "Find the outline".

```text
★ 구성
- 고기만두
- 김치만두
★ 보관
① 냉동실에 보관
-18℃ 이하
② 해동 후 바로 조리
※ 새우 함유
```

1. **Correct the outline.** Click a line to see why it's at its level. Line 8, `새우 함유`, is under line 7, so
   click it and press ← to move it out a level. It names an allergen, so press E to give it a star, which
   makes it *essential*.
2. **Arrange it.** Open the Arrange tab, and drag the card for `보관` above the one for `구성`. Choose "Fold
   all". The phone on the right now has just the two headings and the starred line, and "Essential facts"
   says how many screens come before that line.
3. **Copy it out.** Open the Copy tab, and choose "Copy text". Simple, the first of the three numbering
   schemes, gives the text below. "Copy HTML" gives the same lines, and keeps the folds.

```text
1. 보관
  (1) 냉동실에 보관
    -18℃ 이하
  (2) 해동 후 바로 조리
  (3) 새우 함유

2. 구성
  (1) 고기만두
  (2) 김치만두
```

A line's *marker* is its bullet or number, its *section* is the line and all that's under it, and its
*peers* are the lines like it. These commands are in the dock under the outline, and act on the chosen line.
**Their keys work only in Correct.** In Arrange, you move a card by dragging it, and star or fold it by its
own buttons.

| Command | Key | What it does |
|-|-|-|
| Outdent, Indent | ← → | It changes the level, fixes it, and offers the same for the line's peers. Enter accepts. |
| Move up, Move down | Alt ↑ ↓ | It moves the section among its siblings. |
| Fold | Space | It tucks away what's under the line. |
| More from here | R | It puts a *cut* above the line, and the rest of the description behind 더보기. |
| Essential | E | It stars a section that a shopper mustn't miss, which then shows through every fold. |
| Fix depth | P | It fixes the line's level, or lets it go. |
| Keep marker | K | It puts back a marker that was taken off by mistake. |
| Make item | M | It takes off a marker that was left in, as in `-500ml` or `1-1 소재`. |

Before you copy, read "To check", which leads to each skipped number and each marker that may be the front
of a figure. "Edit text" changes the seller's text and keeps your work. In its field, Tab indents, and
Escape and then Tab goes on to the buttons.

The Undo button takes back any change to the description. Ctrl+Z does too, except straight after "New
description", when the cursor is in the empty field. Use the button then.

## What's proved and what's only tested

A proof covers every input, and a test covers those that it tries. The proofs are about the functions that
read, change and write a description. Three things that many of them lean on are only tested:

- **What counts as a marker.** Apart from the forms that are proved below, a number or a symbol that means
  something can be taken for one.
- **Which new line is which old one after Edit text.** The proofs say that your marks follow this matching,
  and not that it's right.
- **The page around those functions.** That's the buttons, the keys, what's drawn, Undo and the browser's
  storage.

Two things are checked as the page runs: that saved or carried lines have each of the seller's lines exactly
once, and that what's taken off a line is its marker and then spacing.

### Every word apart from list markers survives unchanged

- Proved: Every character that can be seen is read, in order. Only white space, zero-width spaces and byte
  order marks are trimmed off.
- Proved: A line then loses only what's taken for its leading marker, and the spacing after that. The lines
  around it can make that marker stay in, but can't make more come off.
- Proved: Each line is in the outline exactly once, whatever is done to it.
- Proved: The copied text and the copied HTML have each line's remaining words once, in the outline's order,
  with nothing added but its new marker, spacing and tags. In the HTML the words are escaped, and a cut adds
  `더보기`.
- Proved: A line that's known to have a label is renumbered with that label's word, as the seller spelled
  it.
- Proved: The page by itself takes nothing off a line that opens with two stars, full or empty, as in
  `★☆☆☆☆`. The same goes for one that opens with `다` after a line that ends in `습니`, `합니`, `됩니`, `입니` or
  `립니`.
- Only tested: Real markers come off, every label that came off is known as one, and the look-alikes under
  [Markers](#markers) stay. The words in the phone's rows, and splitting a line, are only tested too.

### A measurement at the start of a line is never removed

- Proved: The page by itself takes nothing off a line that opens with a figure, as in `1.5kg`, `1.5 리터`,
  `-18℃` and `2-3인용`. A figure here is a run of the digits 0 to 9 and `. , - + *` that ends on a digit, and
  isn't followed by `)` or drawn as a keycap such as `1️⃣`.
- Proved: It takes nothing off one that opens with `-`, a space, a whole number and `℃`, `℉`, `°` or `도`, as
  in `- 18도에서`. The exception is `도어`, a door.
- Proved: When "Make item" looks for a marker that was left in, it never picks a number that touches what
  comes next, as in `2-3일`, unless that's a label. Nor does it pick bare digits before a space and mm, cm,
  m, g, kg, ml, %, ℃, 리터, 그램 or 미터, where that unit has a space or the line's end after it.
- Proved: If a dash (`-` or `–`), or digits and a dot, came off before a digit from 0 to 9, "To check" lists
  that line as a possible figure, until you settle it by "Make item" or "Keep marker".
- Only tested: Other figures stay, such as `(500) ml`, `(1)년`, `1️⃣0️⃣0️⃣%`, `- 18±2℃`, `1. 5L`, `(95)`,
  dates, area codes, and runs of sizes or amounts. "Make item" is refused if it finds no marker, and on the
  other known units, `리터짜리`, `1.5 ~ 2 kg`, `(500) ml` and `1. 5L`.
- Only tested: Wide digits, `1-1. 5kg` and a lone `3.1.` are listed as possible figures too, and nothing
  else is. These entries come last, either command removes one, and the Copy step counts them.

### A marker that the page would leave in comes off only if you say so, or if it did before a deletion

- Proved: Every line is read just as the page reads it by itself, unless it's been made an item or is
  [held](#deleting-sections). No command in the dock changes which are held. So making one item never takes
  another line's marker off.
- Proved: The only command that makes a line an item is "Make item" on that very line.
- Proved: Accepting its offer makes items of just the offered lines that you didn't leave out. The offer has
  no line whose marker you kept, and no dash before a whole number and `℃`, `℉`, `°` or `도`, except in `도어`.
- Proved: Making an item, taking that back or accepting the offer keeps the order, fixed depths, stars and
  folds.
- Only tested: The tests cover where the command is possible, that "Keep marker" cancels it, which other
  lines are offered, how the lines then nest, and that only a deletion starts a hold.

### Depths set by hand stay fixed

- Proved: Indent and Outdent fix a line's depth. No command changes a fixed depth but Indent, Outdent or Fix
  depth on that very line. Nor does dragging a section, Fold all, or accepting an offer for peers.
- Only tested: The tests cover the inferred depths, and which lines are peers.

### An essential section is never hidden inside a folded parent

- Proved: The lines that are shown include all of every essential section and each heading above it. A fold
  hides everything else under it, and nothing else is hidden, except by the cut.
- Proved: The HTML tucks exactly the hidden lines into its folds, so never an essential one. Nor is an
  essential line, or a heading above one, ever behind `더보기`. Each of them has a row on the phone.
- Proved: Essential puts a line's star on or takes it off, and no other command in the dock takes one off.
- Only tested: A move takes all of a section along, the outline goes by the shown lines, the phone leaves
  the hidden ones out, and the counts of screens are right. The HTML is read back with a tokenizer, and
  hasn't been tried in a mall's own pages.

### A cut only folds the rest away

- Proved: The HTML has the same lines, order and folds as with no cut, and gains only closed `더보기` folds.
  With no cut, or one whose line is first or deeper than level 1, it gains nothing.
- Proved: No line above the cut is behind `더보기`. Every line that would show after the cut is, apart from
  essential lines and the headings above them. No `더보기` is empty, or straight after another.
- Proved: "More from here" puts the one cut on a line at level 1 that isn't first, or takes it off its own
  line, and changes no line's words, order, depth or marks. No other command changes which line has it, nor
  does dragging a section or a folding button.
- Only tested: The numbers and the copied text are the same as with no cut. The phone has its `더보기` row and
  count, and leaves out what's behind it. Correct and Arrange mark the cut.

### The new numbers are consistent

- Proved: Each list counts from 1, and no count is skipped or repeated, except that in the decimal scheme a
  missing parent or a label takes a number. In the other schemes a label takes none. A decimal number has a
  part for each level, none of which is 0, and no two lines have the same one.
- Proved: Sibling labels with the same word count 1, 2, 3 and so on.
- Only tested: The tests cover which lines get a number, which labels have the same word, and how a label
  and the other two schemes write a count.
- Only tested: "To check" lists skipped numbers and old ones that stay in the text, and going to an entry
  changes nothing. Listing a line can't change it, since the compiler lets the checks only read the outline.

### Your work outlasts a reload and Edit text

- Proved: Saved work opens with the same order, fixed depths, stars, folds, kept markers, items, holds and
  cut.
- Proved: After Edit text, each line has the fixed depth, star, fold and kept marker of the line that it's
  matched with, and a line with no match has none. A line also gains the star of one that's found to be
  joined onto it. If a line is split, its later pieces have no kept marker, and only those in its own style
  have its fixed depth.
- Proved: An item passes to the first line that's matched with it, if that has the same marker and the same
  word or figure after it, and no other line becomes one. A line's marker is held off only if the line that
  it's matched with had its marker off, or was held so.
- Proved: The cut is on the first line that's matched with its old one. If no line is, the cut is gone.
- Proved: A line that's in no essential section is found for [the first warning](#the-warnings), if it's
  matched with one that was in one and has the same words. No line that's still in one is found.
- Only tested: That warning is then shown, and also finds a line that was reworded or joined onto another.
  The other three warnings, the order of the lines, finding the joined ones, where an opening word ends and
  the rule for renamed headings are only tested too.
- Only tested: The rules for [deleting sections](#deleting-sections) and [moving lines](#moving-lines) are
  tried on random outlines, corrections and edits. That includes a second deletion, a reload, and moving
  each line to each place.
- Only tested: A click or a key that changes nothing never changes which description a new tab opens. That's
  tried with each command's key, the folding buttons, Undo and Redo.

## Decisions and limits

Each subject has what the page does, and then its limits. In the examples, `|` ends a line.

### Markers

When in doubt, a possible marker stays in the text. So do look-alikes such as `ㄴ 자형` and `①번을`, a marker
that touches a sign, as in `①-1`, `7.#태그` or `1️⃣+1️⃣`, and a box or a circle that has another in its line,
as in `■ 얇음 □ 보통`. A number in brackets that touches its words, as in `(1)소재`, is a marker only if a list is
counting through it. `ㄴ` and `ㅇ` are bullets only if they open more than one line.

The page takes these for markers although they mean something, and "To check" lists at most a skipped
number:

- `ⓒ 2027` stays by itself, but loses its sign after a list of `ⓐ` and `ⓑ`, which is taken to go on.
- `(사) 한국협회` likewise loses its `(사)` after `(다)`. `㈔한국아토피협회` loses its `㈔` even with no list.
- `★ 4.5점` stays as a rating, but `★4.8 평점` loses its star.
- After a line that ends on a Korean letter, `나.` or `다.` is a marker only if a list is counting to it. A
  wrapped `다.` is then lost, as in `가. 소재|나. 가능하|다. 이후에는`, unless the line above ends in a verb stem that
  the page knows. After such a stem, even a real item's `다.` stays in, with no entry.
- Signs on lines of their own become numbers, as in `☑ 본체|□ 케이스`, `○ 전자레인지|× 오븐` and the footnote of
  `- 무료배송*|- 사은품|* 제주 제외`. So does a bullet that's being talked about, as in `▶ 버튼을 누르세요`.
- Letters that are names come off, as in `1. 비타민|A. 500μg|B. 1.2mg`.

A lone carriage return or U+2028 doesn't end a line, so what follows one is read as part of the same line.

### Figures

`1.1 개요` keeps its `1.1`, which could be a measurement, though `1.1. 개요` inside item 1 is numbering. A line
that reads both ways is taken as an item, and listed as a possible figure:

- A dash and a space before a figure are a bullet, as in `- 2.00 디옵터`, unless the figure is a temperature.
- `2. 5L` is an item if a list counts to or from 2, unless the list has another 2 beside it or goes on
  without it.
- `3.1.` or `3-1.` may be a date if it's alone in its list. That goes by the seller's text, so correcting a
  depth neither adds nor removes its entry. A line whose marker is kept is no longer an item of any list.

A run of numbers written as `(26)` or `26)` stays if reaching its first would skip more than three counts,
both from 1 and from the list before it. So does a run in which every number has the same known unit after
it, as a word of its own, as in `(1) 리터|(2) 리터`. An area code written as `(02)`, `02)`, `(031)` or `010)`
stays, even after an item 1, if a local number follows it. That's three or four digits, a dash, a dot or a
space, and then four digits. Units are known from the lists in site/src/units.stet. The limits are these:

- A dash comes off a figure that opens with a point or a currency, as in `- .75 디옵터` and `- ₩3,000`, with no
  entry.
- A circled or keycap figure comes off its unit, as in `①년`, `⑩kg`, `⑲세` and `5️⃣ 만원`.
- Dates that make a list, as `3.1.` and `3.2.` do under item 3, come off with no entry. So does a lone
  number in three parts.
- Sizes written `26.`, `[26]` or `（26）` come off if they count up. So do sizes within reach of 1 or of the
  list before them, as `(3)` and `(4)` are.
- It takes two different amounts, so a lone `2) 리터` comes off. So does a run with mixed or unknown units,
  with another item in it, or with a unit that runs on, as in `리터짜리`. `In`, `Set` and `A` are taken for
  words.
- A real list such as `(1) 개 사료|(2) 개 간식` stays in, and "Make item" is refused there as before any unit.
  Give it other markers in Edit text.
- An area code can be lost if it's written `02.`, `[02]`, `（02）` or `(2)`, or if the local number has
  another form, as `1234567` does. The real second item of a padded list stays in if it opens with a local
  number.

### Labels

A label is POINT, STEP, TIP, Q or 포인트, in any case, and then a count, as in `POINT 1.`, `Step 02`, `TIP3:`
or `Q4)`. It may be alone on its line. A figure makes no label, as in `포인트 1.5배` or `TIP 2 cm`, and nor does
a count that touches a word, as in `포인트 2배`.

Labels are markers only where two or more with the same word count up from 1. They may skip three counts in
a row, as any list may, so `Q10 함유` isn't counted after `Q2.`. A 1 that nothing counts up from stays in the
text, even if its word has a list elsewhere. Such labels are listed as old numbers.

A label keeps its word and its form, and is its line's number in every scheme. Only its count is rewritten,
from 1 among the siblings with that word. Other siblings count without it, though in the decimal scheme it
takes a number for its children. Rewriting the count can change the meaning:

- A model's name such as `Q3 전용 매트` becomes `Q1 전용 매트` in a section after `Q1.` and `Q2.`.
- Steps that count on across headings start over under each.
- Questions are renumbered when they're moved, and their answers `A1.` and `A2.` aren't.
- `포인트 1. 5배` is a label, with no entry, if a list counts through it. Moving it down gives `포인트 2. 5배`.

### Make item

"Make item" says that a line's opening is a marker, and the dock says beforehand what would come off. It's
possible on just four kinds of line. The first has a bullet that was left in before a figure, or for being
alone, as in `-500ml`, `- 30도` and `ㄴ 본체`. The second has a number that was left in and then a space, as in
`7. 배송`, `１. 안내`, `1-1 소재`, `01 소재`, `2.1 준비물`, `7. 3일 배송` and `(26) 허리`. The third has a label that wasn't
read as one. The fourth is listed as a possible figure, and loses nothing more.

So your choice can take the dash off `-18℃`, but never a digit off a figure whose unit the page knows. It's
refused on `(1) 리터`, on `1-2 세트 구성`, where the word may be a unit, and on `1. 5L`, where one or two digits
and a measure may be the rest of a decimal. Before a unit that the page doesn't know, as in `2.5 돈`, the
number is offered and does come off, so read the offer.

The outline is then worked out as if the page had read that marker itself, and the line isn't listed as a
possible figure or an old number. No line moves, so one that you had moved stays there, under whatever is
now above it. Choosing the command again takes it back. "Make item" and "Keep marker" each cancel the other.

The page then offers the same for the other lines with that bullet, or with a number or label written the
same way, and you can leave any of them out. "The same way" goes by the numerals, their width, the padding
and the punctuation, and by a label's exact spelling. For nesting, though, `２.` joins a list of `1.`, and
`1.2` one of `1.1.`. It never offers a dash before a temperature, or a line on which you chose "Keep
marker". The offer stays with its line until it's answered or that line's depth is corrected, and while it
shows, no offer of depths does.

### To check

Skipped numbers are drawn where they'd have been, and one that's buried in the middle of another line can be
split out. So can the next number in the middle of a list's last item, after a space, as in `① 흰색 ② 검정`. A
line that still opens with a number and then a word, as `7. 배송` does after item 2, is listed as an old
number if some list is numbered in that style. "Keep marker" works there too, and says that the number is
meant to stay. Possible figures come last, and the Copy step counts every entry. These get no entry:

- A skip is missed if the section before stops one short of it, as in
  `1. 소재|1-1. 면|1-2. 마|2. 세탁|2-3. 건조|2-4. 다림질`. So is a missing `2.` before `2-1.`, and a list's first item
  in the middle of its heading, as in `1. 소재|① 면|2. 세탁 ① 손세탁|② 건조`.
- An old number is missed if it may be a figure, as in `1.5kg`, `1.1 개요` and `7. 3일 배송`, if it touches a
  sign, or if what follows looks like a particle, as in `②만 14세`. So is one in a style that no list has,
  such as `(95)` where there's no `(1)`.
- A number in the middle of a line is missed if it has no space before it, if its list isn't waiting for it,
  or if only "Make item" reads its style.

### Depths and order

- The owner decided that a peer which accepted an offer counts as set by hand, so a second correction isn't
  offered to it.
- A section moves only among its siblings, so no move changes a depth.
- If a fixed line's parent is outdented, the line stays where it is and is listed as having no parent. The
  decimal scheme numbers it as if the parent were there, so it's `3.1.1.` and the next item under `3.` is
  `3.2.`
- The owner decided that mentions such as "see ②" aren't rewritten, and that the page's labels stay in
  English.

### Stars, folds and screens

A fold is allowed over an essential section, which shows through it, but an essential section can't itself
be folded. Screens are an estimate for 16-pixel text with no pictures, from a table of letter widths, and
the preview draws the very rows that are counted. "Was" is the same text before any correction, move, fold
or cut.

- A suggested fact can star the wrong line. In `1. 알레르기 정보|- 새우 함유|- 알레르기 체질은 주의`, "Allergens" stars the
  note and not the shrimp.
- Correcting a depth, or accepting an offer of depths, can take a line out of an essential section with no
  warning. Outdenting one `※` note offers to outdent those under a starred heading too.
- The HTML drops a fold that's inside another, so opening the outer one shows every line.

### The cut

There's one cut at most, so choosing "More from here" on another line moves it. Setting, moving and removing
it are each one step of Undo.

- On the phone, a row says `더보기` and how many lines are behind it, and clicking that removes the cut. The
  count of screens goes by what's shown. In the copied HTML, those lines and their own folds are inside a
  closed fold headed `더보기`.
- Correct and Arrange show where the cut is, and still list what comes after it. It can't be set in Arrange,
  where a card behind it takes no room on the phone, and so gives no count of screens.
- The cut belongs to its line. It moves with it, and outlasts a reload and Edit text as a fold does. "Fold
  all", "Fold level 2" and "Open all" leave it alone.
- It has no effect while its line is first or deeper than level 1, but can still be removed there. A deeper
  one is marked only where its line is listed.
- An essential section shows through the cut, with the headings above it. No line moves for that, so the
  lines before it and those after it each get a `더보기` of their own. To have just one, move the section above
  the cut.

### Edit text

The page matches each new line with an old one, and carries your marks over. Those are your stars, fixed
depths, folds and kept markers. Escape closes the dialog only if nothing has been changed.

- A repeated line is known by its heading, and then by its neighbors. Lines that nothing tells apart are
  matched in order. A line that has an old one's very words counts as that line, even if it's a price that
  was raised to another's. A line that's both moved and reworded counts as deleted.
- The text says which heading a line is under, unless you had put it under another. A line that's new or
  moved follows its sibling in the text, and the rest keep your order.
- A starred line that's joined onto another, with its words unchanged, passes its star on. So does a label
  that's alone. A heading isn't joined onto one that has none of its lines.
- The pieces of a split line all have its star if their words are unchanged.
- A made item that's both moved and reworded isn't recognized, and its marker stays in again.

#### Deleting sections

Deleting whole sections of your outline leaves every other line at its level, under the same heading, with
its words and marks, also after a reload. You can delete, renumber and reword in one edit, and the deletions
are made first. Among lines that are just alike, the later ones are taken to be the ones deleted. The
deleted numbers are listed as skipped. If you delete a heading and leave its lines, the text is read afresh.

The page might read the shorter text another way, as it would a `POINT 2.` with no `POINT 1.`. Such a line
is *held*: a marker that came off still comes off and is renumbered, and one that stayed in still stays. A
held line isn't a made item, so it can still be listed as a possible figure. A line that's added beside it
isn't held, so `POINT 3.` needs "Make item" after a held `POINT 2.`. A hold ends if its line gets another
style or a higher count, or is reworded to open with a unit. One that keeps a number in ends if the word
after that changes.

#### Moving lines

Take a line whose words are unchanged, and are on no other line in either text. If it has nothing under it
before the edit, or nothing after it, it's the same line wherever it has gone. It's never a renamed heading,
and it keeps its own marks and gets no other line's, whatever you renumber or change in the same edit. If
the edit only moves one line, and perhaps renumbers, every line with words of its own keeps its marks,
whatever is under it.

- "Under it" goes by your outline, with its fixed depths, and a note counts. So two lines that each have a
  note, before and after, are headings that trade words, unless the edit only moves one line.
- A moved line keeps its indent and its kind of marker, so `1. A|① B` made `1. B|① A` is such a trade. Two
  lines that change places side by side in one list were moved, even if you had put one under the other.
- A line that's repeated, or reworded at all, isn't covered, and may get the marks of the heading whose
  place it takes. A label that's alone counts as repeated. A marker that stayed in or was kept tells a line
  from others with its words, until it's changed.

#### Renaming headings

Apart from that, a heading that's rewritten in its place, over the same lines, is the same section, whatever
its new words. A section that's moved in the text takes its marks along, even if it's renamed too.

- If the lines under a heading change too, it goes by its words first. So do sections with the very same
  lines, and a numbered item that you made a heading by hand, if the edit only reorders lines.
- Headings that trade words over different lines were renamed, so each star stays in its place. But one
  that's given the words of a line with nothing under it is that line, unless the words are repeated.

#### The warnings

Some edits can't be settled, and no star is guessed at. So there are four warnings, which stay until they're
dismissed:

1. **A line is no longer in an essential section.** It quotes the first such line that's still there. That
   includes a note that's left under another line when a starred one moves away, but not a line that counts
   as deleted.
2. **A star may have moved.** It quotes the line that now has the star. That's so if the line is under
   another heading and other lines came or went there, as when two prices are raised. So it is if a starred
   heading now has only another's lines, or if a renaming can be read as a move too. It's also given for a
   starred line that's joined onto one which is neither its sibling nor its heading, or whose joining can be
   read as rewording.
3. **A star or a fixed depth was lost,** with a line that was deleted or can't be recognized.
4. **A new line has no star.** It quotes a line that's added directly above or below a starred one whose
   words were changed. A new marker alone isn't a change, and a line that replaces one quite unlike it
   counts as added, unless it heads the same lines.

A fixed depth or the cut can go to the wrong line with no warning, so check them after you change several
figures. Raising both fees of `1. 배송비|- 3,000원|2. 반품비|- 5,000원` by 2,000 gives the first the marks of the
second. Nor is there a warning if the cut or a kept marker vanishes because its line isn't recognized, as
when `2. 소재|- 면` is rewritten as `2. 원단|- 코튼`.

### Saving and tabs

- The owner decided that only one description is kept, with no recent list. An open tab keeps its own, but
  once it's closed, only the one that was changed last is left. Undo doesn't outlast a reload.
- "New description" counts as a change, and so does a real change in an old tab that's then undone. A click
  or a key that leaves the description as it was doesn't.
- Text that's being typed outlasts a reload. If the browser's storage is full, the page warns you and goes
  on.
- Work that was saved before labels were read gains their nesting, but none of its lines moves.

### Long descriptions

At 3,000 lines, a large change in Edit text can take a few seconds. One line of 112,000 letters has taken
about 20 seconds to open and star.

## The code

`stet test` runs the tests, and needs Node 22.15 or later and Chromium. `stet prove` proves the claims, and
`stet release` writes the site to site/dist. `slow/plant_mistakes.py` puts each mistake of slow/mistakes.txt
into a copy of the project, and expects a test or a proof to fail. Run it after changing the tests, and
allow half an hour.

Everything is in site/src, and a rule's tests are in the .tests file of its name. They share helpers.tests
and browsing.tests. The state is in desk, settings and saving, and each view has its own style sheet. The
rules have no vars or views:

- **Reading** is in spacing, numerals, phrases, measurements, units, labeling and markers, then sequences,
  openings and entries, and then clues, nesting and runs.
- **Changing** is in outline and lines, with commands, items, peers and folding. outline also has what's
  saved.
- **Edit text** starts in revising, and has three stages. First, matching finds each line's old self, by the
  rules in deleting, moving, renaming, repeating, rewording and splitting, which share traits and pairing,
  and joining finds the joined lines. Next, carrying carries the work over, with deleting, holding and
  placing. Last, losses finds what to warn of.
- **Reporting** is in checks, doubts, topics, sections, wrapping, phone, numbering, export and wording.

The page uses Stet's look, sortable, undo, code field, tabs, dialog, toasts, tooltips, shortcuts and icons.
It leaves extra/tree_view, whose closed branch hides all of its children, where an essential one has to show
through. That tree also can't draw a line that's two levels below its parent. It leaves extra/panes, since
the phone's width is fixed and the columns have to stack on a narrow window. The offer of items is a list of
checkboxes. It leaves MultiSelect, which hides its options until it's opened, and extra/data_table, since
the offer has no columns to sort or filter.
