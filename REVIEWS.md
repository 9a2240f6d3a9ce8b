# Reviews

## 2027-01-09, at 723e6c6

In the examples, `|` ends a line, and the scheme is Simple. Every bug was seen on the page in Chromium.

**Tried:** about 100 hand-written listings and edits; the cut with stars, folds, moves, Undo, a reload
and a second tab; full storage, which warns; and the gaps in README.md that could change a
fact. In 30,000 random outlines with random commands, reopening, mending the end of a line, and moving
a section up and back changed nothing else. At 3,000 lines, rewriting every line in Edit text took a
few seconds, and one line of 112,000 letters took about 20 seconds to open and star. I found no panic,
and no proved rule that fails.

### Bugs, worst first

**1. Renaming headings moves a star to another section, with no warning, and the essential one then
folds away.**

- Input: Paste `1. 주의사항|- 질식 위험|2. 세탁|- 손세탁` and star line 1. In Edit text, change only the
  headings, to `1. 안전 경고` and `2. 세탁 주의사항`. Apply, and choose "Fold all".
- Right: The star stays on section 1, which has the same place and the same line under it, or a warning
  says that it was lost. SPEC.md says that an essential section is never hidden, and README.md that no
  star is guessed at.
- Seen: The star is on `세탁 주의사항`, with no warning. The choking hazard, `질식 위험`, is in a closed
  fold on the phone and in the copied HTML.
- The cut jumps too, even if its own heading only gets longer. In `1. 소재|- 면|2. 세탁|- 손세탁만|3. 배송|- 택배`,
  star line 3 and cut there. Rename the first two headings `1. 원단과 세탁 특성` and `2. 세탁 방법`. The star
  and the cut both go to line 1, so there's no 더보기 any more.

**2. Updating two prices moves a star or a fixed depth to another section, with no warning.**

- Input: Paste `1. 배송비|- 3,000원|2. 반품비|- 5,000원`, star line 4, and choose "Fold all". In Edit text,
  raise both fees by 2,000, to `1. 배송비|- 5,000원|2. 반품비|- 7,000원`.
- Right: The return fee keeps its star, since it was rewritten in its place under the same heading, or
  a warning says that it hasn't. The rules are those of bug 1.
- Seen: The star is on the delivery fee. The return fee, `7,000원`, is at once in a closed fold on the
  phone and in the HTML, and there's no warning.
- If line 4 is outdented and not starred, the same edit takes the return fee out of the depth that was
  set by hand, and puts the delivery fee there.

**3. A minus sign comes off a figure that opens with a point, and "To check" doesn't list it.**

- Input: `1. 도수|- .75 디옵터|- 1.25 디옵터`.
- Right: Line 2 keeps its sign, or is listed as a possible figure as line 3 is. README.md says that the
  editor is told of a line that reads both ways, and its Limits don't have this one.
- Seen: The copy has `(1) .75 디옵터`, and only line 3 is listed. An editor who settles every entry still
  publishes the wrong lens power.

**4. A telephone number loses its area code.**

- Input: `1. 소개|- 가볍다|2. 고객센터|(02) 123-4567`. It's the same with `02) 1234-5678`.
- Right: The number stays whole. SPEC.md says that every word but a marker survives, and README.md that
  a number stays if no list has its style. Nothing here is numbered `(1)` or `(01)`.
- Seen: The copy has `(1) 123-4567`. The only entry is "Skips (01)", which blames the seller for leaving
  an item out and doesn't say that digits were lost.

**5. Sizes and amounts in brackets are replaced by new numbers, if two of them are in a row.**

- Input: `1. 사이즈|(26) 허리 66cm|(27) 허리 68cm|(28) 허리 71cm`, and
  `1. 용량|(1) 리터 5,000원|(2) 리터 9,000원|(5) 리터 20,000원`.
- Right: They stay, as `(55)`, `(66)` and `(77)` do. SPEC.md says that a measurement at the start of a
  line is never removed as if it were numbering.
- Seen: The waist sizes are copied as `(1)`, `(2)` and `(3)`, and five liters as `(3) 리터 20,000원`. The
  only entries are "Skips (1) to (25)" and "Skips (3) to (4)". No line is listed as a possible figure.

### For the owner to decide

These may be meant, but each can hurt an editor or a shopper. The page gives no warning, except where
one is named.

- **Ticked and empty boxes on lines of their own become numbers.** `1. 구성품|☑ 본체|☑ 충전기|□ 케이스|□ 건전지`
  is copied as if the case and the batteries came with it. `□ 얇음|■ 보통|□ 두꺼움` no longer says which
  is chosen.
- **Letters that are names come off.** `1. 비타민|A. 500μg|B. 1.2mg|C. 100mg` gives `(1) 500μg` and so on.
- **Questions are renumbered, and their answers aren't.** In `Q1. …|A1. …|Q2. …|A2. …`, move the second
  question up, and the copy has `Q1.` over `A2.`
- **The cut can vanish in Edit text.** Cut at `2. 소재|- 면`, and rewrite both lines in place as
  `2. 원단|- 코튼`. The cut is gone, and the whole description shows again.
- **"Keep marker" can vanish too.** Keep all three of `(26) 허리 66|(27) 허리 68|(28) 허리 70`, and add 2 to
  each waist. The last line becomes `(1) 허리 72`, with only the entry "Skips (1) to (27)".
- **README.md's Limits lose words, as it says.** `▶ 버튼을 누르세요` loses the button's name, the dates
  `3.1.` and `3.2.` under item 3 become `(1)` and `(2)`, and `가능하|다. 이후에는` loses its `다.` after
  item `나.`
- **Two limits that the last ticket lets stand do change figures.** Moving `포인트 1. 5배 적립` down makes
  it `포인트 2. 5배 적립`. Accepting an offer that lists `2.5 돈` makes it `(2) 돈`, though the offer
  does say what would come off.
- **A star after the cut can give more than one 더보기,** where the ticket asks for one. README.md explains
  this, and it keeps SPEC.md's rule on essential sections.
- **The cut can't be set in the Arrange tab,** and E and R do nothing there, though README.md gives both
  under "Arrange". They work in Correct.
