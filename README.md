# Listing Outline

A page for the editors of a Korean online mall. Paste a seller's long product description, and it
recovers the nesting from the digits, Korean letters, circled numbers and stars. Then fold it to suit
a phone, and copy it out numbered one way. It has no server, and keeps your work in the browser.

It's written in Stet, whose pages are experimental. It has been tried only in Chromium.

    stet run --watch    # serves it at http://127.0.0.1:8080
    stet test           # needs Node 22.15 or later, and Chromium
    stet prove
    stet release        # writes the site to site/dist

## Using it

1. **Correct.** Choose a line to see why it's at its depth, and press ← or → to change that. The page
   offers the same correction for the line's peers, and Enter accepts. Skipped numbers are drawn
   where they'd have been, and one that's buried in the middle of another line can be split out.
2. **Arrange.** Star what a shopper mustn't miss (E), fold the rest (Space), and move sections by
   dragging their cards or with Alt and an arrow. Each starred fact says how many screens precede it.
3. **Copy.** Choose one of three numbering schemes, and copy plain text, or HTML that keeps the folds.

Ctrl+Z undoes any change to the description. "Edit text" changes the seller's text and keeps your work.

## The rules that it keeps

| Rule | Proved | Only tested |
|-|-|-|
| Every word apart from list markers survives unchanged. | Each line that isn't blank is read, and is in the outline exactly once, whatever is done to it. Once its ends are trimmed, a line loses only a leading marker and the spacing after that. The copied text has each line's remaining words, in the outline's order. | The trimming, what counts as a marker, and the new numbers. The HTML, the phone's rows and splitting a line. |
| A measurement at the start of a line is never removed. | A line loses nothing if it opens with digits, signs and separators that end on a digit, followed by a space, a letter, `%`, `"`, `~`, `/` or nothing. That covers `1.5kg`, `1.5 리터`, `-18℃` and `2-3인용`. | Forms that look more like markers, such as `(500) ml`, `- 18℃`, `2. 5kg`, a size such as `(95)`, and dates. |
| Depths set by hand stay fixed. | Correcting, moving, folding or starring another line leaves such a depth as it was, and so does accepting an offer for peers. | That they carry over to an edited text, and through a reload. |
| An essential section is never hidden inside a folded parent. | The list of lines to show has all of every essential section and each heading above it. It leaves out nothing that isn't under a fold. | That a fold hides the rest, and that the outline, the phone and the HTML go by that list. |

The inferred depths, the peers, the skipped numbers and the counts of screens are only tested.

## What it decides

- When in doubt, a possible marker stays in the text. So `1.1 개요` keeps its `1.1`, which could be a
  measurement, though `1.1. 개요` under an item 1 is numbering. For a marker that was taken off by
  mistake, there's "Keep marker".
- A fold is allowed over an essential section, which shows through it. An essential section can't
  itself be folded.
- A section moves only among its siblings, so no move changes a depth. If a fixed line's parent is
  outdented, the line stays where it is and is listed as having no parent.
- Screens are an estimate for 16-pixel text with no pictures, from a table of letter widths. The
  preview draws the very rows that are counted. "Was" is the same text before any correction, move or
  fold.
- Words are never rewritten, so a mention such as "see ②" isn't renumbered with the list.

## The code

Everything is in site/src. The rules have no vars or views:

- **Reading:** numerals, markers and measurements, then sequences and entries, then clues and nesting.
- **Changing:** outline and lines, with commands, peers, folding and revising.
- **Reporting:** checks, topics, sections, wrapping, phone, numbering, export and wording.

The state is in desk, settings and saving. The other files are views, each with its own style sheet.

It uses Stet's look, sortable, undo, code field, tabs, dialog, toasts, tooltips, shortcuts and icons.
It leaves extra/tree_view, whose closed branch hides all of its children, where an essential one has
to show through. That tree also can't draw a line that's two levels below its parent. It leaves
extra/panes, since the phone's width is fixed and the columns have to stack on a narrow window.
