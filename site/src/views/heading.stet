import ../state/focus

// A screen's one heading, which gets the focus when she arrives. Tab passes it by.
pub view Heading(title: Str, lead_in: Str = "", ...h1) {
  <h1 id={focus.heading_id} tabindex="-1" ...>
    if not lead_in.is_empty() { <span class="lead-in">"{lead_in}: "</span> }
    {title}
  </h1>
}
