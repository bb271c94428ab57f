import ../rules/seconds { clock_text }
import ../rules/story { Line }

pub view StoryList(lines: [Line]) {
  <ol class="panel story">
    if lines.is_empty() { <li class="muted">"Nothing yet."</li> }
    for position, line in lines key position {
      <li class="strand-{line.strand.name}">
        <time>{clock_text(line.at)}</time>
        <strong>{line.strand.label}</strong>
        <span>{line.text}</span>
      </li>
    }
  </ol>
}
