# Reviews

Bugs 1, 4, 5, 6 and 7 have since been fixed, and the star of bug 2 gets a warning. README.md lists the
rest under Limits.

## 2027-01-09, at 723e6c6

In the examples, `|` ends a line, and the scheme is Simple. Every bug was seen on the page in Chromium.

**Tried:** about 100 hand-written listings and edits; the cut with stars, folds, moves, Undo, a reload
and a second tab; full storage, which warns; and the gaps in README.md that could change a
fact. In 30,000 random outlines with random commands, reopening, mending the end of a line, and moving
a section up and back changed nothing else. At 3,000 lines, rewriting every line in Edit text took a
few seconds, and one line of 112,000 letters took about 20 seconds to open and star. I found no panic,
and no proved rule that fails.

### Bugs, worst first

**1. Renaming headings moves a star to another section, with no warning, and the essential one then
folds away.**

- Input: Paste `1. 주의사항|- 질식 위험|2. 세탁|- 손세탁` and star line 1. In Edit text, change only the
  headings, to `1. 안전 경고` and `2. 세탁 주의사항`. Apply, and choose "Fold all".
- Right: The star stays on section 1, which has the same place and the same line under it, or a warning
  says that it was lost. SPEC.md says that an essential section is never hidden, and README.md that no
  star is guessed at.
- Seen: The star is on `세탁 주의사항`, with no warning. The choking hazard, `질식 위험`, is in a closed
  fold on the phone and in the copied HTML.
- The cut jumps too, even if its own heading only gets longer. In `1. 소재|- 면|2. 세탁|- 손세탁만|3. 배송|- 택배`,
  star line 3 and cut there. Rename the first two headings `1. 원단과 세탁 특성` and `2. 세탁 방법`. The star
  and the cut both go to line 1, so there's no 더보기 any more.

**2. Updating two prices moves a star or a fixed depth to another section, with no warning.**

- Input: Paste `1. 배송비|- 3,000원|2. 반품비|- 5,000원`, star line 4, and choose "Fold all". In Edit text,
  raise both fees by 2,000, to `1. 배송비|- 5,000원|2. 반품비|- 7,000원`.
- Right: The return fee keeps its star, since it was rewritten in its place under the same heading, or
  a warning says that it hasn't. The rules are those of bug 1.
- Seen: The star is on the delivery fee. The return fee, `7,000원`, is at once in a closed fold on the
  phone and in the HTML, and there's no warning.
- If line 4 is outdented and not starred, the same edit takes the return fee out of the depth that was
  set by hand, and puts the delivery fee there.

**3. A minus sign comes off a figure that opens with a point, and "To check" doesn't list it.**

- Input: `1. 도수|- .75 디옵터|- 1.25 디옵터`.
- Right: Line 2 keeps its sign, or is listed as a possible figure as line 3 is. README.md says that the
  editor is told of a line that reads both ways, and its Limits don't have this one.
- Seen: The copy has `(1) .75 디옵터`, and only line 3 is listed. An editor who settles every entry still
  publishes the wrong lens power.

**4. A telephone number loses its area code.**

- Input: `1. 소개|- 가볍다|2. 고객센터|(02) 123-4567`. It's the same with `02) 1234-5678`.
- Right: The number stays whole. SPEC.md says that every word but a marker survives, and README.md that
  a number stays if no list has its style. Nothing here is numbered `(1)` or `(01)`.
- Seen: The copy has `(1) 123-4567`. The only entry is "Skips (01)", which blames the seller for leaving
  an item out and doesn't say that digits were lost.

**5. Sizes and amounts in brackets are replaced by new numbers, if two of them are in a row.**

- Input: `1. 사이즈|(26) 허리 66cm|(27) 허리 68cm|(28) 허리 71cm`, and
  `1. 용량|(1) 리터 5,000원|(2) 리터 9,000원|(5) 리터 20,000원`.
- Right: They stay, as `(55)`, `(66)` and `(77)` do. SPEC.md says that a measurement at the start of a
  line is never removed as if it were numbering.
- Seen: The waist sizes are copied as `(1)`, `(2)` and `(3)`, and five liters as `(3) 리터 20,000원`. The
  only entries are "Skips (1) to (25)" and "Skips (3) to (4)". No line is listed as a possible figure.

### For the owner to decide

These may be meant, but each can hurt an editor or a shopper. The page gives no warning, except where
one is named.

- **Ticked and empty boxes on lines of their own become numbers.** `1. 구성품|☑ 본체|☑ 충전기|□ 케이스|□ 건전지`
  is copied as if the case and the batteries came with it. `□ 얇음|■ 보통|□ 두꺼움` no longer says which
  is chosen.
- **Letters that are names come off.** `1. 비타민|A. 500μg|B. 1.2mg|C. 100mg` gives `(1) 500μg` and so on.
- **Questions are renumbered, and their answers aren't.** In `Q1. …|A1. …|Q2. …|A2. …`, move the second
  question up, and the copy has `Q1.` over `A2.`
- **The cut can vanish in Edit text.** Cut at `2. 소재|- 면`, and rewrite both lines in place as
  `2. 원단|- 코튼`. The cut is gone, and the whole description shows again.
- **"Keep marker" can vanish too.** Keep all three of `(26) 허리 66|(27) 허리 68|(28) 허리 70`, and add 2 to
  each waist. The last line becomes `(1) 허리 72`, with only the entry "Skips (1) to (27)".
- **README.md's Limits lose words, as it says.** `▶ 버튼을 누르세요` loses the button's name, the dates
  `3.1.` and `3.2.` under item 3 become `(1)` and `(2)`, and `가능하|다. 이후에는` loses its `다.` after
  item `나.`
- **Two limits that the last ticket lets stand do change figures.** Moving `포인트 1. 5배 적립` down makes
  it `포인트 2. 5배 적립`. Accepting an offer that lists `2.5 돈` makes it `(2) 돈`, though the offer
  does say what would come off.
- **A star after the cut can give more than one 더보기,** where the ticket asks for one. README.md explains
  this, and it keeps SPEC.md's rule on essential sections.
- **The cut can't be set in the Arrange tab,** and E and R do nothing there, though README.md gives both
  under "Arrange". They work in Correct.

## 2027-01-09, a second review, at 5c1c177

The code is the same as above, so those five bugs are still open, and aren't repeated here. The examples
are written the same way, and every bug was seen on the page in Chromium.

**Tried:** about 70 more listings, with enclosed numerals, look-alikes beside real lists, and skips across
sections; deleting sections in Edit text; commands that change nothing, in a second tab; Ctrl+Z in and
around the dialog; folds inside folds; and the suggested facts. In thousands of random outlines with random
commands, adding a section, adding a bullet or deleting a plain line left the other lines as they were. So
did choosing "Fix depth" or "Make item" twice, except once, when the latter changed an unfixed depth after
a move. Offers, skips, Edit text and Arrange each took under 4 seconds at about 3,000 lines. I found no
panic, and no proved rule that fails.

### Bugs, worst first

**6. Deleting other sections in Edit text breaks up a starred one, and its lines then fold away.**

- Input: Paste `1. 특징|POINT 1. 행사|- 사은품|POINT 2. 주의사항|- 질식 위험`, star line 4, and choose
  "Fold all". In Edit text, delete lines 2 and 3, the promotion.
- Right: The choking hazard, `질식 위험`, still shows, or a warning says that it's no longer essential. The
  editor didn't touch that section, and SPEC.md says that an essential section is never hidden.
- Seen: The star is still on its heading, but `질식 위험` is no longer under that, and is in a closed fold.
  There's no warning, and "To check" is empty.
- It's the same on deleting `A.` from `A.`, `B.` and `C.`, with `C.` starred. So it is on deleting sections
  2 to 5 of six, with `6. 주의사항` starred, where the only entry is "Keeps its 6."

**7. A click or a key that changes nothing in an old tab destroys the latest saved work.**

- Input: In one tab, paste `1. 어제 상품`. In a second, choose "New description", paste
  `1. 오늘 상품|- 질식 위험`, star line 2, and close that tab. In the first, which has no folds, choose
  "Open all". Close it, and open the page again.
- Right: `오늘 상품` opens with its star, as it does without that click. README.md says that the one that
  was changed last is left, and the first wasn't changed.
- Seen: `어제 상품` opens, and the later work can't be got back.
- So it is with ← on a line at level 1. Ctrl+Z with nothing to undo, in a tab that's still on the empty
  first screen and with the focus outside its field, leaves no description at all.

**8. A circled figure comes off its unit.**

- Input: `1. 보증|①년 무상 보증|2. 배송|- 택배`. Also `⑩kg 대용량`, `❸개월 무이자` or `⑲세 미만 구매 불가` as
  the only line under a heading.
- Right: They stay, as `(1)년` and `1️⃣년` do. SPEC.md says that a measurement at the start of a line is
  never removed, and no list counts through any of these.
- Seen: The copy has `(1) 년 무상 보증`, with no entry. Ten kilograms become `(1) kg 대용량`, three months
  `(1) 개월 무이자`, and the age limit of 19 `(1) 세 미만 구매 불가`. Those have only an entry such as
  "Skips ① to ⑱". The keycap of `5️⃣ 만원 이상 무료배송` comes off too.

**9. Skipped numbers are missed if the section before happens to stop one short of them.**

- Input: `1. 소재|1-1. 면|1-2. 마|2. 세탁|2-3. 건조|2-4. 다림질`.
- Right: "Skips 2-1. to 2-2.", which the page does say once section 1 has a `1-3.` too. SPEC.md says that
  skipped numbers are exposed, and README.md has no such limit.
- Seen: "No numbers are skipped." The copy has `(1) 건조` and `(2) 다림질`, so the gap can't be seen any more.
- Nor is there an entry for `1. 소재|① 면|2. 세탁 ① 손세탁|② 건조|3. 배송|① 택배`, which is copied with
  `2. 세탁 ① 손세탁` over `(1) 건조`. Nor for the missing `2.` in `1. 소재|1-1. 면|1-2. 마|2-1. 손세탁|2-2. 건조`,
  where the washing steps become materials `(3)` and `(4)`.

**10. The signs ⓒ and ㈔ are taken for numbers.**

- Input: `1. 옵션|ⓐ 블랙|ⓑ 화이트|2. 배송|ⓒ 2027 바다마을`, and `1. 인증|㈔한국아토피협회 추천`. ㈔ is part of
  an association's name, as ㈜ is of a company's.
- Right: Both stay. SPEC.md says that every word but a marker survives, and README.md names `ⓒ 2027` as a
  look-alike that stays.
- Seen: The copyright notice is copied as `(1) 2027 바다마을`, with no entry. The name loses its ㈔, with only
  "Skips ㈎ to ㈓".

**11. An old number stays in the copy, and "To check" doesn't list it.**

- Input: `1. 안내|① 신분증 확인|②만 14세 이상 구매 가능`, and `1. 소재|①면 100%|②은 99.9%`.
- Right: Line 3 is the second item, or has an entry. README.md says that a line is listed if it still opens
  with a number and then a word, in a style that some list has, and its Limits don't have this one.
- Seen: The copy has `(1) 신분증 확인` with `②만 14세 이상 구매 가능` under it, and "To check" is empty.

### For the owner to decide

These may be meant, but each can hurt an editor or a shopper. The page gives no warning.

- **A model's name is renumbered after a list of questions.** In
  `1. 문의|Q1. 배송은?|Q2. 설치는?|2. 호환 차종|Q3 전용 매트`, the mat for the Q3 is copied as `Q1 전용 매트`.
- **Steps that count on across headings start over.** `1. 준비|STEP 1 …|STEP 2 …|2. 조립|STEP 3 …|STEP 4 …` is
  copied with two of `STEP 1`, though nothing was moved.
- **A suggested fact can star the wrong line.** In
  `1. 알레르기 정보|- 새우, 땅콩 함유|- 알레르기 체질은 성분을 확인하세요`, "Allergens" stars line 3 and is no
  longer suggested. "Fold all" then hides the shrimp and the peanuts.
- **Accepting an offer can take a line out of a starred section.** In
  `1. 소개|※ 색이 다를 수 있음|2. 소재|- 면|3. 주의사항|※ 질식 위험`, star line 5, cut at line 3, outdent line 2
  and press Enter. The hazard is behind 더보기.
- **The HTML drops a fold that's inside another.** In `1. 소개|가. 소재|① 면|나. 세탁|① 손세탁`, choose "Fold
  level 2" and fold line 1. Opening that on the phone shows two closed folds, and in the HTML every line.
- **Signs that carry meaning become numbers.** `○ 전자레인지|× 오븐` gives `(1) 전자레인지` with `× 오븐` under
  it. The footnote in `- 무료배송*|- 사은품|* 제주 제외` loses its star, and reads as a limit on the gift.
- **Ctrl+Z does nothing straight after "New description",** though README.md says that it undoes any change.
  The Undo button works.
