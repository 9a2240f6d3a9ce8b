// Draws a line as the seller wrote it, with the marker picked out in its level's color.
import ./lines { Line }
import ./outline { Outline }
import ./wording

// The guides are the rules down the left that show a line's depth.
pub view Guides(depth: Int) {
  for level in 0..depth { <span class="guide" data-level={level}></span> }
}

pub view LineText(of: Outline, line: Line, keeps_a_figure: Bool) {
  if of.entry(line).marker is some(marker) and not line.keeps_marker {
    <span class="marker" data-level={line.depth}>{marker.text()}</span>
  }
  <span class="words" class.top={line.depth == 0 and of.style(line) != :plain}>
    {of.words(line)}
  </span>
  if of.is_item(line) { <span class="made">"made an item"</span> }
  if keeps_a_figure {
    <span class="kept" data-tip={wording.kept_figure}>"figure kept"</span>
  }
}
