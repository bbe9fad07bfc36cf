// The notice that keeps each unreadable project within reach until it's discarded.
import browser
import widgets/dialog
import ../set_aside
import ../studio

const preview_length = 60

pub view UnreadableNotice() {
  count = set_aside.texts.size

  if count == 0 { return }

  <div class="alert warning unreadable">
    <p role="alert">
      "This browser has {count.with_noun("saved project", "saved projects")} that can't be read."
      if studio.is_example_standing_in { " The example is shown instead." }
    </p>
    <ul>
      for at, text in set_aside.texts key text {
        <li>
          <span class="preview">{preview_of(text)}</span>
          <button
            class="small"
            aria-label="Download unreadable project {at + 1}"
            on.click={Files.download(File([text], "Unreadable project {at + 1}.json"))}
          >
            "Download"
          </button>
          <button
            class="small"
            aria-label="Discard unreadable project {at + 1}"
            on.click={await ask_to_discard(text)}
          >
            "Discard"
          </button>
        </li>
      }
    </ul>
  </div>
}

// A saved project begins with its name, and two versions of one job are likely to differ in length.
fn preview_of(text: Str) -> Text {
  start = text.first_chars(preview_length)
  ending = if start.size < text.size { "…" } else { "" }
  "{text.char_count().with_noun("character", "characters")}: “{start}{ending}”"
}

fn ask_to_discard(text: Str) {
  detail =
    "It may be the only copy of a job, and Undo won't bring it back. It has {preview_of(text)}"
  if await dialog.confirm(
    "Discard this unreadable project?",
    detail: detail,
    accept: "Discard for good",
    is_destructive: true,
  ) {
    set_aside.discard(text)
  }
}
