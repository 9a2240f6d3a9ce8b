# Each paragraph has a file and the check that should fail, then the right code and the wrong code.
# A .tests file is run, and a .stet file is proved.

spacing.stet -> spacing.stet
- character is '\u{200B}' | '\u{FEFF}'
+ character is '\u{200B}' | '\u{FEFF}' | '¶'

spacing.stet -> spacing.stet
-   trim_end(trim_start(text))
+   trim_end(trim_start(text)).trim_suffix(";")

export.stet -> export.stet
- {head}</summary>{hidden}</details>
+ </summary>{head}{hidden}</details>

export.stet -> export.stet
- lead: blank + "  ".repeat(line.depth)
+ lead: blank + "- " + "  ".repeat(line.depth)

folding.stet -> folding.stet
- rest.find(true) else rest.size
+ rest.find_last(true) else rest.size

numbering.stet -> numbering.stet
- missing = if scheme == :decimal { 1 } else { 0 }
+ missing = 0

numbering.stet -> numbering.tests
- :official => write(official_levels[depth], own)
+ :official => write(official_levels[depth], min(own, 12))

carrying.stet -> carrying.stet
- is_pinned: former.is_pinned and (is_first or is_alike),
+ is_pinned: former.is_pinned and is_alike,

carrying.stet -> carrying.stet
- (is_first or is_alike),
+ (is_first or (is_alike and lineage.origins.get(id - 2) != lineage.origins.get(id))),

carrying.stet -> splitting.tests
- (is_first or is_alike),
+ (is_first or (is_alike and lineage.origins.get(id - 2) != lineage.origins.get(id))),

carrying.stet -> revising.tests
- { former.base } else { base }
+ { base } else { base }

carrying.stet -> revising.tests
- { former.base } else { base }
+ { former.base } else { former.base }

splitting.stet -> splitting.tests
- if is_later_piece(origins, id) { none }
+ if id + 1 < origins.size and origins[id] == origins[id + 1] { none }

placing.stet -> placing.tests
- if not is_unmoved { continue }
+ if not is_unmoved and false { continue }

placing.stet -> placing.tests
- or are_the_same(inferred.0[former.id], inferred.1[id], successors)
+ or are_the_same(inferred.0[former.id], inferred.1[id], successors) and false

placing.stet -> placing.tests
- if found.size == heirs.size { found }
+ if found.size <= heirs.size { found }

placing.stet -> placing.tests
- former.heading == home.heading)
+ former.heading == home.heading or true)

joining.stet -> joining.tests
- after.entries[id].text.count(words) > had
+ after.entries[id].text.count(words) >= had

matching.stet -> matching.tests
-   renaming.pair_retitled(edit pairing)
+   if false { renaming.pair_retitled(edit pairing) }

matching.stet -> matching.tests
-   repeating.pair_in_order(edit pairing)
+   if false { repeating.pair_in_order(edit pairing) }

pairing.stet -> matching.tests
- if old_ids.size != new_ids.size { continue }
+ if old_ids.size > new_ids.size { continue }

repeating.stet -> matching.tests
- :contents_under_parent => ("", line.contents)
+ :contents_under_parent => ("", line.words)

repeating.stet -> matching.tests
- :landmark_and_words => (line.landmark, line.words)
+ :landmark_and_words => ("", line.words)

rewording.stet -> matching.tests
- has_same_parent and pairing.before[old_id].is_heading
+ has_same_parent or pairing.before[old_id].is_heading

phrases.stet -> markers.tests
- is some(score) and score <= 5.0
+ is some(score) and score <= 50.0

phrases.stet -> entries.tests
- final_consonant(last) == some(final_bieup)
+ final_consonant(last) is not none

measurements.stet -> markers.tests
- and not unit.starts_with("도어"))
+ and not unit.starts_with("도에"))

markers.stet -> markers.tests
- (is_touching and is_letter(symbol))
+ (is_touching and symbol == 'ㅇ')

sequences.stet -> sequences.stet
- Number { ..found, numerals, value }
+ Number { ..found, numerals, value, frame: :bare }

sequences.stet -> entries.tests
- not lone_letters.has(symbol)
+ not lone_letters.has(symbol) or symbol == 'ㅇ'

sequences.stet -> entries.tests
- numbers[last].value + 1 == number.value
+ numbers[last].value + 2 == number.value

sequences.stet -> entries.tests
- <= highest + max_skipped + 1
+ <= highest + max_skipped + 2

checks.stet -> checks.tests
- if line.keeps_marker { continue }
+ if false { continue }

checks.stet -> checks.tests
- it.number.value > item.number.value
+ it.number.value >= item.number.value

checks.stet -> checks.tests
- if next is some(it) and are_in_one_list(item, it) and
+ if next is some(it) and

checks.stet -> checks.tests
- if markers.read(rest).map(it => it.text()) == some(marker)
+ if markers.read(rest) is not none

doubts.stet -> checks.stet
- front.starts_with("-") or front.starts_with("–")
+ front.starts_with("-")

doubts.stet -> checks.tests
- starts_with_digit(front) and front.ends_with(".")
+ starts_with_digit(front)

doubts.stet -> checks.tests
- (headings[line.id], style)
+ (headings[0], style)

doubts.stet -> checks.tests
- if is_settled(current, line) { return none }
+ if false { return none }

losses.stet -> losses.tests
- reworded.has(line.id - 1) or reworded.has(line.id + 1)
+ reworded.has(line.id - 1)

losses.stet -> losses.tests
- if not is_known or is_later_piece(lineage.origins, line.id)
+ if former is none or is_later_piece(lineage.origins, line.id) or (is_known and false)

peers.stet -> peers.tests
- before.lines[position].depth == former_depth and
+ before.lines[position].depth >= former_depth and

phone.stet -> phone.tests
- if row.tucked > 0 { button_room }
+ if row.tucked > 1 { button_room }

phone.stet -> phone.tests
- is_essential: is_essential[block.head],
+ is_essential: line.is_essential and is_essential[block.head],

phone.stet -> phone.tests
- layout.add(current.words(line), Row {
+ layout.add(current.entry(line).words, Row {

phone.stet -> phone.tests
- room * 10 / 11
+ room

desk.stet -> editing.tests
- if @source != before.reading.source {
+ if @source == before.reading.source {

desk.stet -> editing.tests
- it = revision.after
+ it = outline.read(edited)

desk.stet -> dock.tests
- if is_everywhere { accepted.everywhere }
+ if is_everywhere or true { accepted.everywhere }

outline.stet -> saving.tests
-     lines: @lines,
+     lines: @lines.map(line => Line { ..line, is_essential: false }),

outline.stet -> saving.tests
-     lines: @lines,
+     lines: @lines.map(line => Line { ..line, keeps_marker: false }),

copying.stet -> copying.tests
- export.html(desk.current, settings.scheme)
+ export.html(desk.current, :simple)

facts.stet -> facts.tests
- {row * 100 / longest}%
+ {row * 50 / longest}%

facts.stet -> facts.tests
- y={number * row_height}
+ y={index * row_height}

facts.stet -> facts.tests
- class.is-first={row < device.rows}
+ class.is-first={row > device.rows}

facts.stet -> facts.tests
- class.is-first={row < device.rows}
+ class.is-first={row <= device.rows}

preview.stet -> facts.tests
- (@selected_row else return) / @device.rows
+ (@selected_row else return) / 100

preview.stet -> facts.tests
- class.essential={row.is_essential}
+ class.essential={row.is_heading}

preview.stet -> facts.tests
- style.padding-left="{ems(row.start)}em"
+ style.padding-left="0em"

tree.stet -> marks.tests
- if desk.shown[at] or desk.selected
+ if (desk.shown[at] and line.depth < 2) or desk.selected

tree.stet -> marks.tests
- <Guides depth={line.depth}/>
+ <Guides depth={line.base}/>

line_text.stet -> dock.tests
- is some(marker) and not line.keeps_marker {
+ is some(marker) {

marks.stet -> marks.tests
- aria-pressed={line.is_essential}
+ aria-pressed={line.is_folded}

sequences.stet -> labeling.tests
- is_second = count.latest == 1 or number.value <= count.latest
+ is_second = true

sequences.stet -> labeling.tests
- count.highest + max_skipped + 1
+ count.highest + max_skipped + 9

numbering.stet -> labeling.tests
- if scheme != :decimal and current.label(
+ if current.label(

numbering.stet -> labeling.tests
- ?.label?.name()
+ ?.label?.text()

numbering.stet -> numbering.stet
- if all[earlier].depth < all[at].depth { return none }
+ if all[earlier].depth + 1 < all[at].depth { return none }

openings.stet -> openings.stet
- 0 < words.size < rest.size
+ 0 < words.size <= rest.size

openings.stet -> openings.stet
- return units.may_continue_a_figure(words) or could_be
+ return could_be

openings.stet -> openings.tests
- 1 <= fraction.char_count() <= 2
+ 1 <= fraction.char_count() <= 3

items.stet -> items.stet
- and not is_below_zero(item)
+ and (true or not is_below_zero(item))

items.stet -> items.stet
- if not left_out.has(line.id) { chosen
+ if true { chosen

items.stet -> items.tests
- would_be_written_as(first, second) or would_be_written_as(second, first)
+ would_be_written_as(first, second)

doubts.stet -> items.tests
- and even_if_kept != some(line.id) { continue }
+ and (even_if_kept != some(line.id) or true) { continue }

commands.stet -> commands.stet
- current.set_keeps_marker(at, false)
+ current.set_keeps_marker(at, line.keeps_marker)

lines.stet -> items.tests
- (guess.depth + shift).clamp
+ (guess.depth + shift * 0).clamp

carrying.stet -> items.tests
- or is_later_piece(origins, id) { continue }
+ { continue }

rewording.stet -> items.tests
- if opens_alike { 100 }
+ if opens_alike { 0 }

outline.stet -> saving.tests
- knows_labels: true
+ knows_labels: false

desk.stet -> dock.tests
- (@offering_id, @left_out) = (id, Set())
+ @offering_id = id

folding.stet -> folding.stet
- and not holds_essential(lines, block.head)
+ and not lines[block.head].is_essential

folding.stet -> export.tests
- and not is_essential[block.head]
+ and (true or not is_essential[block.head])

export.stet -> export.stet
- "<details><summary>{folding.more_word}
+ "<details open><summary>{folding.more_word}

outline.stet -> outline.stet
- { at > 0 and @lines[at].depth == 0 }
+ { @lines[at].depth == 0 }

outline.stet -> cutting.tests
- lines: nested, cut_id: @cut_id
+ lines: nested, cut_id: none

phone.stet -> phone.tests
- 1 + block.tucked.size
+ min(1, 1 + block.tucked.size)

carrying.stet -> carrying.stet
- { lineage.origins.find(before.cut_id) }
+ { before.cut_id }

outline.stet -> saving.tests
-     cut_id: @cut_id,
+     cut_id: @find_cut(),

outline.stet -> tabs.tests
- is_folded: all[at].is_folded and foldable[at]
+ is_folded: all[at].is_folded and (foldable[at] or true)

markers.stet -> telephones.tests
- (2, 2) | (3, 10..)
+ (2, 2)

runs.stet -> runs.tests
- 0 <= to - from - 1 <= max_skipped
+ 0 <= to - from <= max_skipped

runs.stet -> runs.tests
- if run.unit != unit { run.unit = none }
+ if run.unit != unit { run.unit = unit }

outline.stet -> deleting.tests
- holds: @reading.holds,
+ holds: Map(),

holding.stet -> deleting.tests
- not counts_higher and (opens_alike
+ (counts_higher or true) and (opens_alike

deleting.stet -> deleting.tests
- if is_all { after.source }
+ if is_all and false { after.source }

renaming.stet -> renaming.tests
- if is_vouched_for or uses[leaves] > 1
+ if (is_vouched_for and false) or uses[leaves] > 1

folding.stet -> folding.stet
- lines[at].is_essential or is_under[at]
+ lines[at].is_essential and is_under[at]

losses.stet -> renaming.tests
- @gained.has(was) or @lost.has(now)
+ @gained.has(was) and @lost.has(now)

moving.stet -> moving.tests
- only_moves_one or old_leaves.has(old_id)
+ only_moves_one or (old_leaves.has(old_id) and false)

moving.stet -> moving.tests
- only_moves_one or old_leaves.has(old_id)
+ (only_moves_one and false) or old_leaves.has(old_id)

moving.stet -> moving.tests
- leaves.has(new_id) or is_swapped
+ (leaves.has(new_id) and false) or is_swapped

moving.stet -> moving.tests
- pairing.successors[old_id] == some(new_id + 1)
+ false and pairing.successors[old_id] == some(new_id + 1)

joining.stet -> moving.tests
- not heads_others and not is_only_renumbered
+ not heads_others and not (is_only_renumbered and false)

moving.stet -> moving.tests
- new_lines.map(it => it.bare_words))
+ new_lines.map(it => it.text))

moving.stet -> moving.tests
- it => kept.has(it.0)
+ it => kept.has(it.0) and false

moving.stet -> matching.tests
- not repeated.has(name)
+ not repeated.has(name) or true

moving.stet -> moving.tests
- or has_one_moved(before.entries.map(as_written)
+ or false and has_one_moved(before.entries.map(as_written)

moving.stet -> moving.tests
- (entry.indent, marked.marker?.style(), marked.words)
+ (0, none, marked.words)

losses.stet -> moving.tests
- or @is_level_with(former, id)
+ or (@is_level_with(former, id) and false)
