import ../memory { Memory }

// Beyond this, a tick stands for several words and shows the least faded of them.
const most_ticks = 120

// A tick for each word, which shrinks as the word fades.
pub view FadeStrip(memories: [Memory]) {
  <span class="strip" aria-hidden="true">
    for i, group in memories.chunks(memories.size.ceil_div(most_ticks)) key i {
      <i class="depth-{group.map(it => it.depth()).min() else 0}"></i>
    }
  </span>
}

pub view FadeLegend(memories: [Memory]) {
  <ul class="legend">
    for depth, label in ["showing", "initials", "blank", "by heart"] key depth {
      <li><i class="depth-{depth}"></i>"{memories.count(it => it.depth() == depth)} {label}"</li>
    }
  </ul>
}
