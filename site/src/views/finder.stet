import widgets/combobox
import widgets/dialog
import ../rules/search { Match, no_match, places_matching }
import ../rules/standing { tags_for }
import ../state/listening
import ../state/navigation

pub view Finder(on.close) {
  var typed = ""

  <dialog.Dialog aria-labelledby="finder-heading" on.close={on.close()}>
    <div class="intro">
      <div class="row">
        <h2 id="finder-heading">"Find by name"</h2>
        <button class="end" on.click={on.close()}>"Close"</button>
      </div>
      <label for="finder">"A book, story, series, detective or narrator"</label>
      <combobox.Combobox
        id="finder"
        autofocus
        mode={:always_open}
        text={@typed}
        options={places_matching(@typed)}
        no_options={no_match}
        on.input={@typed = value}
        on.pick={
          navigation.go_to(value.place)
          on.close()
        }
      >
        view row(found) { {tagged_label(found)} }
      </combobox.Combobox>
    </div>
  </dialog.Dialog>
}

fn tagged_label(found: Match) -> Text {
  :book(book) = found.place else return found.label
  found.label
    + tags_for(book, listening.heard, listening.aside).map(tag => ", {tag.label}").join("")
}
